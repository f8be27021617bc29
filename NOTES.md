# Notes

## Open questions
None.

## Rules that must always hold
Booking
1. A batch is accepted only if there's shelf space and staff time for it on every day of its stay,
   even when two farmers book at once. The same goes for raising its wheels.
2. What's reserved on a day is exactly what the accepted batches need on that day.
3. A batch that fits is accepted, up to a farmer's daily quota. One that doesn't is offered the next
   arrival date that fits.
4. No batch is booked for a date that has passed.
5. Shelves and minutes can't be cut below what's already promised, for today or any later day.

Accepted batches

6. A batch is accepted with its recipe as it is at that moment. Editing or retiring the recipe never
   changes the batch.
7. An accepted batch is never deleted. It can only have its wheels changed, or be canceled, once, and
   neither changes the days that have passed. Opening or closing a day never changes its days,
   shelves or work.

People

8. A farmer sees only their own batches, and books and cancels only their own.
9. A cellar hand sees every batch, the calendar and the work lists, and ticks off work. Farmers
   can't do any of that.
10. The cellar master can do all that a hand can. Only the master sets the shelves and minutes,
    writes recipes, books or cancels for a farm, and manages accounts.
11. An invitation never changes the name or the role of an account that's already there.
12. No invitation or rename leaves an account with a name that reads like another's, even when two
    masters act at once. That's whatever the other's role, and even if it's invited or disabled.

Closed days

13. No booking, cancellation or change of minutes puts a job on a closed day, even when a farmer
    books just as the master closes it.
14. Unless a batch is canceled, its wheels get at least their days in each room, and each turning
    and washing on its day or within that room's leeway before it.
15. A day that's closed as a special day opens only when the master sets or removes that day alone.

Changing the wheels

16. Changing the wheels changes nothing else about that batch, and no other batch.
17. Only its farmer or the master changes a batch's wheels, and never once they're in.
18. Work is never ticked for a number of wheels other than the one that the person saw.

A master who goes

19. Once a master who has accepted is disabled or demoted, no earlier invitation lets anyone in as
    staff, unless a master changes that account afterward.

## Other rules
- People join only by the master's invitation.
- "Today" is the date in Paris.
- Shelf space is counted in places. A recipe says how many places one wheel takes.
- A batch is in the drying room from its arrival day, and then in the ripening room. It's ready on
  the morning after its last day, and takes no shelf on that day. Wheels that are collected late
  hold no shelf.
- "Every 3 days" means on the 3rd, 6th and 9th day in that room, and so on. The count starts again
  in the ripening room.
- A new or edited recipe is refused if a room's turning or washing interval is longer than its days
  there, with a message beside that field. A room with 0 days isn't checked. A saved recipe that has
  such an interval can still be booked, retired and offered again.
- Wherever a recipe or a batch is described, care that never comes due is left out. So are a wheel's
  seconds to turn or to wash, if that's never done in either room.
- A batch's turning and its washing are each rounded up to whole minutes. Receiving, moving and
  handing over take no minutes.
- A day is closed if it has 0 staff minutes, by the usual week or as a special day. The calendar and
  the work list say "Closed". The booking form marks closed days apart from full ones, and gives
  neither minutes nor reasons. An open day from which a batch would need more leeway is marked like
  a full one, and choosing it gives the real reason.
- A day that has passed says "Closed" only if it was a special day with 0 minutes.
- Each room of a recipe has a leeway of 0 to 14 days. A new recipe's form starts at 1, and a recipe
  that was saved without one has 0.
- A batch is planned once, by the days that are closed when it's accepted:
  - It can't arrive on a closed day.
  - Care that's due on a closed day is given on the last open day before it, and later care keeps
    its dates. Turnings that land on one day are one job, with one turning's minutes, and so are
    washings.
  - A move or a handover that's due on a closed day waits for the next open day. The wheels keep
    their shelves meanwhile, and no more care comes due. Ripening is counted from the real move.
  - Care can't come earlier, and wheels can't leave a room later, by more than that room's leeway.
- A batch that would arrive on a closed day, or need more leeway, is told that the cellar is closed,
  before any lack of room. That names the arrival day, or else the day on which the first job that
  can't be shifted is due.
- Closing today or a later day is refused if any batch has a job on it, even one that's ticked or
  takes no minutes. That names the first such day, and comes before any lack of shelves or minutes.
- A batch from before closed days were planned for keeps its jobs on them. It doesn't block a change
  that leaves such a day closed, but once the day is opened, it can't be closed again.
- An arrival can be from today to 365 days ahead.
- For a batch that only lacks room, the form gives the most wheels that fit on that date.
- No farm has a share of the cellar. Room goes to whoever books it first.
- A farmer can book up to 400 batches a day, counting any that they then cancel. The master has no
  such quota, and what they book for a farm doesn't count toward its own.
- A batch's wheels are in once its arrival day is over, or while any work on it is ticked.
- Until then, unless it's canceled, it's "Expected" wherever its status is shown or counted, for the
  farm and for staff. On the arrival day its card says "bring them today". Its shelves, minutes and
  jobs still go by its dates.
- Until then, unless it's canceled, its wheels can be changed to any number from 1 to 10,000. Its
  places and minutes follow, by its recipe as accepted and on the days that it already has. A change
  doesn't count toward the 400, no history is kept, and saving the same number changes nothing.
- A lower number is always accepted. A higher one that lacks room is refused, for the master too, and
  is told of the first day that's short, and of the most wheels that fit. It isn't offered another date.
- A change is refused if the batch's number of wheels is no longer the one that the person began from.
- The master can change the wheels of a disabled farm's batch.
- A farmer who has become a hand can't change their batches' wheels, and can still cancel them until
  they're in.
- A farmer can cancel until the wheels are in. The master can cancel until the batch is ready.
  From a screen that still says "Expected" after the wheels have come in, that's refused as out of date.
- A cancellation frees the shelves and minutes from today, or from tomorrow if any of today's work on
  that batch is ticked. Wheels that are in the cellar are listed for handover on that day, and
  their batch shows as "Cut short", to the farm and to staff, until that handover is ticked.
- If that handover would fall on a day that's closed when the batch is canceled, it waits for the
  next open day, whatever the leeway, but never beyond the planned handover. The wheels keep their
  shelves until then. A batch from before closed days were planned for keeps its move meanwhile.
- The staff's Batches screen loads every batch that was ever booked.
- Work can be ticked on its day or any time later, never before, and any of the staff can untick it.
  If two tick the same job, the first keeps the credit. Today's list points to work from the last 7
  days that wasn't ticked.
- A tick is refused, and changes nothing, if the batch's number of wheels differs from the one on the
  screen that it came from, even if the job is already ticked. The person is told the present number.
  Unticking isn't checked, and a number that was changed and changed back counts as the same.
- Inviting an address again, with the same role and a name that reads alike, only sends a new link,
  which ends the earlier one. Any other invitation to an address that has an account is refused with
  that account's name and role, and so is any once it has accepted or while it's disabled. A refused
  invitation sends no mail, and leaves the earlier link working.
- An invitation can't be withdrawn once the farm has a batch. Disabling an account leaves its
  batches booked, and the master can't book more for it.
- When a master who has accepted is disabled or given another role, every hand or master who is still
  only invited is disabled at that moment, whoever invited them. Invited farmers and accepted accounts
  are left alone. Enabling that master doesn't enable them, and enabling one of them doesn't bring
  back their link. Disabling a master who is already disabled changes nothing.
- Only the master can rename an account.
- Names read alike if they're the same apart from case, white space at either end, and whether an
  accented letter was typed as one character or two. U+00AD, U+200B to U+200D, U+2060 and U+FEFF are
  dropped first, and each run of white space, no-break spaces included, is taken as one space.
- An account's or a recipe's name needs at least one letter or digit, in any alphabet, or it's refused
  beside the field. The Hangul fillers U+115F, U+1160, U+3164 and U+FFA0 don't count, since they show
  as nothing.
- Only a new or changed name is checked, so accounts and recipes that already have twins, or have no
  letter or digit, still work.
- ADMIN_EMAIL always names the master that it adds "Cellar master", even if an account has that name.
- Mail is only for invitations and passwords. A farm isn't mailed if the master cancels its batch.
- A recipe is retired, never deleted, and isn't given a name that reads like another's. A farmer
  whose recipe is edited while they're booking is asked to read it again.
- Only the master sees a retired recipe, and editing one leaves it retired.
- A special day's minutes replace those of the usual week. One that has passed can't be set or
  removed.
- A run of two or more days with more than 0 minutes is refused whole if it includes a special day
  with 0 minutes. That names the first such day, and comes before any lack of minutes. A run can open
  a day that's only closed by the usual week, and a run with 0 minutes replaces the reasons inside it.
- The master starts on a checklist unless there are shelves in some room, minutes on some day of the
  usual week, a recipe, and a farm that isn't disabled.
