# Reviews

## 9 January 2027, after "Change wheels" (12ad514)
One minor bug, on the page. Nothing that was tried overbooked a day, changed a batch that it shouldn't, or showed one farm another's batch.

### What was tried
- **The built server, against a model written afresh from NOTES.md.** 8,000 random steps of booking, changing wheels, canceling, ticking and closing days, with a kill halfway through each run. What was accepted, the offers, the work lists and the calendar all agreed.
- **Callers.** A stranger, another farm and a hand. Four callers racing for the last places, and two masters disabling or demoting each other at once. Inviting again, withdrawing and enabling a master.
- **Odd input.** Years 0 and 9999, days at the ends of an integer, look-alike names, odd notes, and numbers such as "1,5" and "1 000".
- **The store.** A second server on the same folder, and a damaged or empty journal, are refused. One that's cut short opens with a warning in the log.
- **Size.** With 10,400 batches, 400 of them of the longest recipe, each call that was timed took under 0.2 s. With 3,000, the slowest screen was a farmer's list, at about 3 s.
- **The page.** Double presses, reloads, hidden tabs, lost replies, a list left open overnight, and someone else's change while a form or a dialog is open.

### Bugs
1. **On a slow connection, typing in the work list's "Go to a date" opens the wrong year.** It's minor: nothing is saved, and the heading names the day that's shown.
   - Input: the built server, and Chromium in US English with 300 ms of added latency. As staff, open /work on 9 January 2027, focus the date field, and type `01052028`, a key every 0.2 s.
   - Right answer: the list for 5 January 2028, since that's what was typed. With no latency, or a key every 0.3 s, that's what opens.
   - What it did: it opened the list for 5 January **2027**, and the field read 01/05/**0028**. At 150 ms and a key every 0.1 s, `12252027` opened the right list, but left 0027 in the field.

### For the owner to decide
Each was seen in the program. None breaks a rule in NOTES.md, but each could hurt someone.
1. **Wheels that are delivered but not yet ticked can still be canceled or lowered.** That's all of the arrival day, if hands work from a printed list and tick later. Ann canceled her 10 at 6 pm on the 4th. The batch lost every job, with no handover, its receiving could no longer be ticked, and Bo was confirmed for its shelves.
2. **A wrong number can't be put right after the arrival day, even by the master.** Ann lowered her 10 to 1 that evening, and Bo took the other 18 places. If she had brought 10, every later list would still say 1.
3. **A tick doesn't carry the number.** A hand's list, briefly offline, said "Receive 10 wheels" while Ann changed it to 300. The tick was saved with no warning, as 300 wheels received. With no history, nobody can tell afterward what it had been.
4. **Wheels that are collected late hold no shelf.** With Ann's 10 still waiting in a ripening room of 20 places, Bo was confirmed for all 20.
5. **A recipe can be offered although no date can ever be booked, and the master isn't told.** The Tomme with no leeway is one, if Sundays are closed, and recipes from before closed days have none. A farmer who asks for 1 wheel reads "No later date that's open for booking fits this many wheels."
6. **A run of special days replaces those inside it, with no warning.** After 20 to 22 March were closed for a holiday, 900 minutes for the 18th to the 25th opened all three and erased the reason. Once a batch has a job there, they can't be closed again.
7. **A farm that's invited at a mistyped address can't be mended once the master has booked for it.** The invitation can't be withdrawn, and neither the address nor a batch's farm can be changed.
8. **A farmer can work out others' bookings from what fits.** With 20 places and Ann's 7 wheels, Bo is told that 3 fit.
9. **A farmer who is made a hand can still cancel their batches,** though not change their wheels. This is the second open question in NOTES.md.
10. **Some look-alike names pass.** "Tomme" was accepted again with a Cyrillic "о", and again with U+200E after it. So was a name of just a soft hyphen, which shows as nothing.
11. **A batch that's cut short keeps its planned date under "Ready" in the staff's table.** One that was to be handed over on the 5th showed "15 Mar 2027". Its own screen gives both dates.

## 9 January 2027, a second look at the same code (12ad514)
Two minor bugs, both in how the page is drawn. Nothing that was tried lost a saved change, or saved a wrong one. The bug and the gaps above still stand, and aren't repeated.

### What was tried
- **Mail, through an SMTP relay.** Odd addresses, a refused one, and 150 invitations in a row. A kill while the relay was down. Links after a change of role, a disabling, a new password and a week.
- **Starting and stopping.** ADMIN_EMAIL set to a farmer's address, an invitee's and a disabled master's. A data folder behind a link, and a missing one with DATA_THERE. Six kills while eight callers were booking lost none of 8,786 confirmed batches, and repeated no number.
- **Layout, in Chromium.** Nine screens at five widths from 320 to 1,280 px, with long names. A work list of four pages, printed in the light and the dark theme. Searching and sorting the staff's table.
- **Forms.** A French browser, where "1,000" is refused and not read as 1. Half-typed and impossible dates. A farm that's renamed or made a hand while the master is booking for it.
- **Ticks.** Before the script has loaded, quickly on and off on a slow connection, and through a 45 s outage. 900 jobs on one list, with 12 booking forms open on a long recipe.
- **Sessions.** Back after signing out on a shared device, a hand demoted with the list open, and a session that ends halfway through a booking.
- **Not tried: backup and restore.** `stet release` passed, but this machine lacks the tools for `--verify` and for `stet deploy docker`, which makes out/backup.

### Bugs
1. **In a large cellar, the calendar hides the last digits of the capacity, so a day reads as overbooked.** It's minor: the bar beside the figure is right, and so are the bookings.
   - Input: the built server, and Chromium at 1,440 px wide. Give the ripening room 150,000 places, of the 1,000,000 allowed. Book six batches of 3,000 wheels at 6 places each, and open /calendar on a month when they're all ripening.
   - Right answer: "108000/150000", since the screen says that it shows "What's booked, out of what there is".
   - What it did: Monday to Saturday read **"108000/1500"**, with no sign that anything is cut off. Only Sundays showed it all. "1334/150000" and "12000/20000" already run into the next day's edge.
2. **A recipe's description loses its line breaks, and a long link in it runs off the screen.** It's cosmetic: the text is saved as typed.
   - Input: a description with the lines `Line one.`, `- brine` and `- marc`, and then a link that ends in `that/goes/on/and/on/fiche_technique_epoisses_de_bourgogne_2027_version_finale.pdf`. Open /recipes.
   - Right answer: those lines, inside the card, as a batch's note keeps its lines.
   - What it did: it showed "Line one. - brine - marc" as one line. The link ran out of its card, and made the page 630 px wide on a 390 px phone, and 1,374 px in a 1,280 px window.

### For the owner to decide
Each was seen in the program. None breaks a rule in NOTES.md, but each could hurt someone.
1. **A disabled master's invitations still work.** One invited a second address as a master, and was then disabled. The link still set a password, and that account signed in as a master. People lists it as "Invited" until then, but doesn't say by whom, so someone who is leaving can keep a way in for a week.
2. **A batch that never arrives is treated as cheese in the cellar.** Ann never brought hers on the 4th, and nothing was ticked. On the 5th she was told "These wheels are already in the cellar". The master canceled one, which listed "Hand over 10 wheels" and told her that they were "waiting to be collected". The only way to clear that is to tick a handover that never happened. Her other became "Ready" on the 13th.
3. **On the arrival day, the farmer isn't told to bring the wheels.** Before anything is received, her card says "Drying" and "ready in 9 days", and "Wheels expected" is 0.
4. **The master isn't told when an invitation can't be sent.** The relay refused an address, and the page said "The invitation is on its way." Only the server's log says otherwise. An invitation that has expired also still shows as just "Invited".
5. **One press makes a farmer a cellar master, with no question.** "Make cellar master" is next to "Disable account" in the menu. Until it's undone, that farm can see every other's batches, and disable the master.
6. **A batch doesn't show its recipe's description.** If the master writes how to wash it there, and then retires the recipe, hands can't read that anywhere, although they still have its batches to care for.
7. **A batch can be booked for today at any hour.** At ten to midnight, one was confirmed with its receiving and a turning due that day. Fifteen minutes later the farmer couldn't cancel it.
8. **On a tablet or a phone, the calendar has no figures.** At 1,024 px there are only bars, with no mark for 90%, and every day that has passed is the same three dots.
