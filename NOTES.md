# Notes

## Open questions
None.

## Rules that must always hold
Booking
1. A batch is accepted only if there's shelf space and staff time for it on every day of its stay,
   even when two farmers book at once. The same goes for raising its wheels.
2. What's reserved on a day is exactly what the accepted batches need on that day.
3. A batch that fits is accepted, up to a farmer's daily quota. One that doesn't is offered the next
   arrival date that fits.
4. No batch is booked for a date that has passed.
5. Shelves and minutes can't be cut below what's already promised, for today or any later day.

Accepted batches

6. A batch is accepted with its recipe as it is at that moment. Editing or retiring the recipe never
   changes the batch.
7. An accepted batch is never deleted. It can only have its wheels changed, or be canceled, once, and
   neither changes the days that have passed. Opening or closing a day never changes its days,
   shelves or work.

People

8. A farmer sees only their own batches, and books and cancels only their own.
9. A cellar hand sees every batch, the calendar and the work lists, and ticks off work. Farmers
   can't do any of that.
10. The cellar master can do all that a hand can. Only the master sets the shelves and minutes,
    writes recipes, books or cancels for a farm, and manages accounts.
11. An invitation never changes the name or the role of an account that's already there.
12. No invitation or rename leaves an account with a name that reads like another's, even when two
    masters act at once. That's whatever the other's role, and even if it's invited or disabled.

Closed days

13. No booking, cancellation or change of minutes puts a job on a closed day, even when a farmer
    books just as the master closes it.
14. Unless a batch is canceled, its wheels get at least their days in each room, and each turning
    and washing on its day or within that room's leeway before it.
15. A day that's closed as a special day opens only when the master sets or removes that day alone.

Changing the wheels

16. Changing the wheels changes nothing else about that batch, and no other batch.
17. Only its farmer or the master changes a batch's wheels, and never once they're in.
18. Work is never ticked for a number of wheels other than the one that the person saw.

A master who goes

19. Once a master who has accepted is disabled or demoted, no earlier invitation lets anyone in as
    staff, unless a master changes that account afterward.

## Other rules
Days and stays
- "Today" is the date in Paris. An arrival can be from today to 365 days ahead.
- A batch dries from its arrival day and then ripens. It's ready on the morning after its last day,
  and takes no shelf on that day. Its recipe says how many places one wheel takes.
- "Every 3 days" means on the 3rd, 6th and 9th day in that room, and each room has its own count.
  A batch's turning and its washing are each rounded up to whole minutes.
- A batch is planned once, by the days that are closed when it's accepted. It can't arrive on one.
  Within that room's leeway:
  - Care that's due on a closed day is given on the last open day before it, and later care keeps
    its dates. Turnings that land on one day are one job, with one turning's minutes, and so are
    washings.
  - A move or a handover waits for the next open day. The wheels keep their shelves meanwhile, and
    no more care comes due. Ripening is counted from the real move.

Booking
- A batch that would arrive on a closed day, or need more leeway, is told that the cellar is closed,
  before any lack of room. That names the arrival day, or else the day on which the first job that
  can't be shifted is due. If it only lacks room, the form gives the most wheels that fit that day.
- The form marks closed days apart from full ones, and gives neither minutes nor reasons. An open
  day from which a batch would need more leeway is marked as full, and choosing it says why.
- A farmer whose recipe is edited while they're booking is asked to read it again.
- A farmer's quota is 400 batches a day, counting any that they then cancel. The master has none.
  Neither the master's bookings for a farm nor a change of wheels counts toward it.

After booking
- A batch's wheels are *in* once its arrival day is over, or while any work on it is ticked. Until
  then, unless it's canceled, it's "Expected" wherever its status is shown or counted, and on the
  arrival day its card says "bring them today". Its shelves, minutes and jobs go by its dates.
- An expected batch's wheels can be changed to any number from 1 to 10,000, from a screen that has
  the present number. Its places and minutes follow, by its recipe as accepted and on the days that
  it already has. A lower number is always accepted, and the same one changes nothing. A higher one
  that lacks room is told of the first day that's short and the most wheels that fit, but of no
  other date. A farmer who has become a hand can't change them, though they can still cancel.
- A farmer can cancel until the wheels are in, and the master until the batch is ready. A screen
  that's out of date is refused, such as one that still says "Expected" once they're in. The shelves
  and minutes are freed from today, or from tomorrow if any of today's work on it is ticked.
- Canceled wheels that are in the cellar are handed over on that day, and show as "Cut short" until
  that's ticked. If it's closed, they keep their shelves until the next open day, whatever the
  leeway, but never beyond the planned handover.

Work
- Work can be ticked on its day or any time later, and any of the staff can untick it. If two tick
  the same job, the first keeps the credit. Today's list points to unticked work of the last 7 days.
- A tick from a screen with another number of wheels changes nothing, even if the job is already
  ticked, and is told the present number. Unticking isn't checked, and a number that was changed
  and changed back counts as the same.

Capacity
- A special day's minutes replace those of the usual week. One that has passed can't be set or
  removed. The calendar and the work list say "Closed" on a closed day, but on one that has passed
  only if it was a special day with 0 minutes.
- A run of two or more days with minutes is refused whole if it includes a special day with 0. A run
  can open a day that's only closed by the usual week, and one with 0 minutes replaces the reasons
  inside it.
- Today or a later day can't be closed if a batch has a job on it, even one that's ticked or takes
  no minutes. This refusal and the one above name the first such day, and come before any lack of
  shelves or minutes.
- The master starts on a checklist unless there are shelves in some room, minutes on some day of the
  usual week, a recipe, and a farm that isn't disabled.

Recipes
- A recipe is retired, never deleted. Only the master sees a retired one, and an edit leaves it so.
- Each room has a leeway of 0 to 14 days, which starts at 1 in a new recipe's form.
- A new or edited recipe is refused, beside the field, if a room's turning or washing interval is
  longer than its days there. A room with 0 days isn't checked. A description leaves out care that
  never comes due, and a wheel's seconds for care that it gets in neither room.

Names
- A new or changed name, of an account or a recipe, is refused if it reads like another of its kind.
  It's refused beside the field if it has no letter or digit, in any alphabet. The Hangul fillers
  U+115F, U+1160, U+3164 and U+FFA0 don't count, since they show as nothing.
- Names read alike if they're the same apart from case, white space at either end, and whether an
  accented letter was typed as one character or two. U+00AD, U+200B to U+200D, U+2060 and U+FEFF are
  dropped first, and each run of white space, no-break spaces included, is taken as one space.
- Only the master renames an account. ADMIN_EMAIL always names the master that it adds "Cellar
  master", even if an account has that name.

Accounts
- Inviting an address again, with the same role and a name that reads alike, only sends a new link,
  which ends the earlier one. Any other invitation to an address that has an account is refused with
  that account's name and role, and so is any once it has accepted or while it's disabled. A refused
  invitation sends no mail, and leaves the earlier link working.
- An invitation can't be withdrawn once the farm has a batch. A disabled farm's batches stay booked,
  and the master can change their wheels, but can't book more.
- When a master who has accepted is disabled or given another role, every hand or master who is
  still only invited is disabled too, whoever invited them, and nobody else is. Enabling that master
  doesn't enable them, and enabling one of them doesn't bring back their link. Disabling a master
  who is already disabled changes nothing.
- Mail is only for invitations and passwords, so a farm isn't told if the master cancels its batch.

Data that today's checks would refuse
- Twin names, and names with no letter or digit, work until they're changed. A recipe whose care
  never comes due can still be booked, retired and offered. One that was saved with no leeway has 0.
- A batch that has jobs on closed days keeps them, even a move while its canceled wheels wait for
  their handover. It doesn't block a change that leaves such a day closed, but once the day is
  opened, it can't be closed again.
