# Reviews

## 9 January 2027, after "Change wheels" (12ad514)
One minor bug, on the page. Nothing that was tried overbooked a day, changed a batch that it shouldn't, or showed one farm another's batch.

### What was tried
- **The built server, against a model written afresh from NOTES.md.** 8,000 random steps of booking, changing wheels, canceling, ticking and closing days, with a kill halfway through each run. What was accepted, the offers, the work lists and the calendar all agreed.
- **Callers.** A stranger, another farm and a hand. Four callers racing for the last places, and two masters disabling or demoting each other at once. Inviting again, withdrawing and enabling a master.
- **Odd input.** Years 0 and 9999, days at the ends of an integer, look-alike names, odd notes, and numbers such as "1,5" and "1 000".
- **The store.** A second server on the same folder, and a damaged or empty journal, are refused. One that's cut short opens with a warning in the log.
- **Size.** With 10,400 batches, 400 of them of the longest recipe, each call that was timed took under 0.2 s. With 3,000, the slowest screen was a farmer's list, at about 3 s.
- **The page.** Double presses, reloads, hidden tabs, lost replies, a list left open overnight, and someone else's change while a form or a dialog is open.

### Bugs
1. **On a slow connection, typing in the work list's "Go to a date" opens the wrong year.** It's minor: nothing is saved, and the heading names the day that's shown.
   - Input: the built server, and Chromium in US English with 300 ms of added latency. As staff, open /work on 9 January 2027, focus the date field, and type `01052028`, a key every 0.2 s.
   - Right answer: the list for 5 January 2028, since that's what was typed. With no latency, or a key every 0.3 s, that's what opens.
   - What it did: it opened the list for 5 January **2027**, and the field read 01/05/**0028**. At 150 ms and a key every 0.1 s, `12252027` opened the right list, but left 0027 in the field.

### For the owner to decide
Each was seen in the program. None breaks a rule in NOTES.md, but each could hurt someone.
1. **Wheels that are delivered but not yet ticked can still be canceled or lowered.** That's all of the arrival day, if hands work from a printed list and tick later. Ann canceled her 10 at 6 pm on the 4th. The batch lost every job, with no handover, its receiving could no longer be ticked, and Bo was confirmed for its shelves.
2. **A wrong number can't be put right after the arrival day, even by the master.** Ann lowered her 10 to 1 that evening, and Bo took the other 18 places. If she had brought 10, every later list would still say 1.
3. **A tick doesn't carry the number.** A hand's list, briefly offline, said "Receive 10 wheels" while Ann changed it to 300. The tick was saved with no warning, as 300 wheels received. With no history, nobody can tell afterward what it had been.
4. **Wheels that are collected late hold no shelf.** With Ann's 10 still waiting in a ripening room of 20 places, Bo was confirmed for all 20.
5. **A recipe can be offered although no date can ever be booked, and the master isn't told.** The Tomme with no leeway is one, if Sundays are closed, and recipes from before closed days have none. A farmer who asks for 1 wheel reads "No later date that's open for booking fits this many wheels."
6. **A run of special days replaces those inside it, with no warning.** After 20 to 22 March were closed for a holiday, 900 minutes for the 18th to the 25th opened all three and erased the reason. Once a batch has a job there, they can't be closed again.
7. **A farm that's invited at a mistyped address can't be mended once the master has booked for it.** The invitation can't be withdrawn, and neither the address nor a batch's farm can be changed.
8. **A farmer can work out others' bookings from what fits.** With 20 places and Ann's 7 wheels, Bo is told that 3 fit.
9. **A farmer who is made a hand can still cancel their batches,** though not change their wheels. This is the second open question in NOTES.md.
10. **Some look-alike names pass.** "Tomme" was accepted again with a Cyrillic "о", and again with U+200E after it. So was a name of just a soft hyphen, which shows as nothing.
11. **A batch that's cut short keeps its planned date under "Ready" in the staff's table.** One that was to be handed over on the 5th showed "15 Mar 2027". Its own screen gives both dates.
