# Cheese Cellar

A calendar for a cellar that ages cheese for several farms. It reserves both the shelf space and the daily turning and washing that each batch will need.

- **Farmers** choose a recipe, a number of wheels and an arrival date. The batch is confirmed, or they're offered the next date that fits. They can correct the number of wheels until those are in. They follow their own batches, and see nobody else's.
- **Cellar hands** get each day's work list, to tick off or print, and a calendar of how full the cellar is.
- **The cellar master** also sets the shelves and the staff's minutes, writes the recipes, and invites everyone. A master can demote or disable any other.

**When a master leaves, check People for accepted accounts that you don't know.** Disabling or demoting a master also disables every hand or master who is still only invited. Enable those that you still want, and invite them again. But an account that has already accepted is left alone, and could be a spare address of the master who left.

A day with 0 staff minutes is closed. A new batch is planned around closed days, within its recipe's leeway: care comes early, and a move or a handover waits.

[NOTES.md](NOTES.md) has the rules.

## Starting it

    ADMIN_EMAIL=you@example.com ADMIN_PASSWORD=a-long-password stet run --watch

Open http://127.0.0.1:8081 and sign in with those, as the cellar master. A checklist leads through the rest. `stet run` prints each invitation's link in place of mailing it, and a built server does the same with SMTP=log. Node 22.15 or later is needed.

    stet prove              # proves the claims
    stet test --scripts     # runs the tests, and then tries the built server

## Limits
- Nobody can sign up. A new farm waits for the master's invitation.
- Wheels that are collected late hold no shelf, so another batch can be confirmed for the places that they're still on.
- Closed days need entering before batches are booked across them. An accepted batch is never planned again, so a day on which one has a job can't be closed. A long recipe reaches well beyond the year that's open for booking.
- Recipes from before closed days have no leeway until the master gives them some, and batches from then keep any jobs that they have on closed days.
- Receiving, moving and handing over take no minutes, so any number of them fit on a day that has even one.
- The form gives the most wheels that fit on a date, and so does a change of wheels that lacks room. From that, a farmer can work out the dates and sizes of others' bookings. With only two farms, that also shows whose they are.
- One farm can book the whole cellar for a year ahead, and cancel or lower its wheels on the arrival day. Its only limit is 400 batches a day.
- Changes of wheels have no history, so the server can't tell a number that was changed and changed back from one that wasn't.
- A tick is checked against the number of wheels on the screen that it came from. A printed list can't be checked in this way: it keeps the old number, and a tick that's copied from it to a fresh screen signs for the new one. So compare the two before ticking.
- The staff's Batches screen loads every batch that was ever booked, canceled ones too, so it gets slower over the years. A farm that books its 400 adds about 1.3 MB a day to it, until the master disables that account. Each day of care that's brought forward adds 14 bytes to its batch, which comes to 18 KB for the longest recipe in a cellar that opens one day a week.
- A name is refused if it differs from another only in case, in white space or in the six unseen characters that NOTES.md lists. Other look-alikes aren't caught, such as a Cyrillic "а" for a Latin "a", a curly apostrophe for a straight one, or any other unseen character. Twins that are already saved stay until the master renames one.
- A new or changed name needs one letter or digit, and nothing more is asked of it. So that doesn't catch unseen characters beside a letter, a letter that's tiny or looks like punctuation, such as "ʼ", or one that a device has no font for. A name that already shows as nothing stays until the master changes it.

## What's proved
A batch's wheels are *in* once its arrival day is over, or while any work on it is ticked. The app can't know that they've been delivered before that.

For every change that the server can make, including those that are added later:
- No booking or change of wheels takes any day over its shelf places or its minutes, and no cut in the capacity leaves today or a later day over them. What's booked on a day is exactly the sum of what the batches need on it.
- A new batch has its recipe as it's offered at that moment, and a date that hasn't passed. After that it can only have its wheels changed, or be canceled, once, from today or later. So no edit of a recipe, and no opening or closing of a day, changes it.
- A change of wheels changes nothing else about that batch. Only the account that it belongs to or the master makes one, and never once the wheels are in or the batch is canceled.
- A new batch is planned by the days that are closed at that moment. No booking or cancellation puts a job on a closed day, and no change closes today or a later day while a batch has a job on it.
- A change that opens or removes a special day with 0 minutes changes no other special day.
- A cancellation leaves the shelves and jobs of earlier days as they were, and today's too if any of today's work on that batch is ticked. Only the master cancels once the wheels are in.
- Only the master changes recipes or the capacity, renames anyone, or books or cancels for someone else. No recipe is deleted.
- No account or recipe is given a name that reads like another's, except that a new account may start as "Cellar master", as ADMIN_EMAIL's does. Which names read alike is only tested.
- No account or recipe is given a name that has no letter or digit. Which characters count as those is only tested.
- A new or edited recipe has no turning or washing that never comes due, in a room where it has any days.
- A farmer can't book once their count for the day has reached 400 batches. The count starts afresh each day. That every booking is counted is only tested.
- Only staff tick off work, and only a job that the batch has on a day that has come.

For each call that the page makes:
- **Booking.** A batch *fits* if its plan has no job on a closed day, and has room on every day. It's accepted exactly when it fits, its date is from today to 365 days ahead, its recipe is offered and hasn't changed since it was read, and the person may book it. A farmer may for their own farm, within the day's 400, and the master may for any farm that isn't disabled. What's saved is one new batch, with that plan and with the farm, recipe, wheels, date and note that were asked for.
- **The offer.** A batch that's refused only because it doesn't fit is offered the earliest later date that fits, if any within those 365 days does. If a closed day stops it, it's told of the first. Otherwise it's told of a real shortage, and the form is given the most wheels that fit on that date.
- **The form.** It tests the recipe, the date, closed days and room just as the booking does, both for the chosen date and for the days that it marks, and it's given the same plan. Among the dates that can be asked for, it's told exactly which are closed.
- **Changing the wheels.** A change is accepted exactly when it's from the batch's farmer or the master, the wheels aren't in, the batch isn't canceled, it began from the present number, and a higher number has room on every day. The screen is told to offer it exactly when the first three of those hold. If only room is lacking, the person is told of a real shortage, and of the most wheels that fit. No other batch changes, and the same number changes nothing.
- **Canceling.** The master can cancel until the batch is ready, and its farmer until the wheels are in, provided that their screen is up to date. The screen is told to offer it at just those times. The batch is freed from today, or from tomorrow if today's work on it has begun. If its wheels are in and that day is closed, it's freed from the next open day, or from its planned handover if that's sooner.
- **Special days.** A run of two or more days with minutes is refused if it includes a special day with 0, and no other run is refused for that reason. That the run has the days that were typed, and which day the refusal names, are only tested.
- **Status.** A batch that isn't canceled is listed as expected before its arrival day, and on that day exactly while none of its work is ticked. No other is. A batch is listed as collected or canceled only if its handover is ticked, or it was canceled before its wheels were in.
- **Work.** A day's list has every job that's due that day, and no other. Staff can tick or untick one on its day or any time later, except that a tick is refused unless it comes with the batch's present number of wheels. That the page sends the number that it shows, and that a refusal gives the present one, are only tested.
- **Farmers see only their own batches.** A farmer's list has all of their own and no others, and only staff get a work list or the calendar. Other farms' batches and names make no difference to a farmer's replies or refusals, apart from the total room that they take on each day.
- **Accounts.** Only the master lists, invites, renames, withdraws, disables or gives a role to anyone. An invitation never changes the name or the role of an account that has a name. That every account gets one is only tested.

For the plan of a batch's stay:
- A move or a handover goes on the first open day from when it's due, and care on the last open day up to then, within that room's leeway. A job is left on a closed day, which gets the batch refused, only if it's the arrival or if the leeway reaches no open day.
- Unless it's canceled, a batch gets its days in each room, and at most that room's leeway more. It gets each turning and washing in the right room, on its day or within the leeway before it, and no other. Turnings that land on one day are given as one, and so are washings.
- A batch needs a place for all of its wheels, in the right room, on each day of its recipe and each day that it waits, and enough minutes for its care. Every arrival, move and departure is a job.
- Care that's given every 3 days is due on the 3rd, 6th and 9th day in that room. It comes due at all only if its interval is no longer than the days there.
- A different number of wheels has the same jobs and rooms on the same days, and fewer never need more of anything.
- A day has its weekday's minutes, unless it's a special day, and is closed exactly when those are 0.

Where the proofs stop:
- **Who is calling.** They rely on Stet's sign-in for that, and take each account's role as it's saved. That an account gets the role that the master chose is only tested. That nobody can sign up is only tested.
- **What's shown.** They say which batches and jobs a reply has. That it gives their farm, wheels, dates, minutes and ticks correctly is only tested, and so is the whole page.
- **Saved data.** They rely on Stet's store, which makes one change at a time. They start from an empty cellar, so they don't vouch for data from an earlier release, and they say nothing of a call that crashes.
- **Privacy.** The proof that other farms make no difference covers the calls that src/privacy.stet lists, so a new call has to be added there. It leaves out the order of a farmer's list, the ticks on other farms' batches, and the calls for the form's list of farms and the master's checklist. Those are only tested. Every call has to open a batch through one function, which lets in only its farmer and staff. But a new call could still give away a batch's farm, leaving day or ticks, and only a test would notice. Nothing checks what could be learned from timing, as from when a page refreshes itself.

## What's checked as it runs
Each rule in `State.rules` is also checked before a change is saved, and a change that broke one would be refused.

## What's only tested
- The date in Paris, the days of a month, and the words in which an offer or a refusal is put.
- That a valid recipe, or a capacity that covers what's promised, is accepted and saved as it was typed. Who may read the settings and the retired recipes.
- That an invitation or a rename is accepted if its name is free and has a letter or a digit, which repeated invitations are refused, and what mail is sent.
- That the invited staff, and nobody else, are disabled when a master goes, and that their links then stop working. Every change of role or access is tried on every kind of account, and the compiler checks that no other call can disable an account or change its role, apart from an invitation giving a new one its first.
- That the shortage which a refusal names is on the first day that's short.
- That a refusal to close names the first day with a job. The search that finds that day is proved, and so is that this check refuses no other change.
- Which days the calendar and the work list call closed, and that a farmer isn't told why.
- That a recipe's description gives its leeway, and leaves out care that never comes due.
- That data from an earlier release still opens and works, with twin names, names that show as nothing, such a recipe, and jobs on Sundays in it. src/earlier.tests has that.
- The order of every list, the backlog, a batch's other statuses, and the calendar's figures.
- That no route at all gives away other farms' batches, their number, or the work done on them. A farmer can tell how much room is left on each day, and so may work out what others have booked, but is never told by whom.
- Changes that race: bookings against each other, against a cut in the shelves and against an edit of the recipe, cancellations against ticks and each other, and both against closing a day. A run of special days races the closing of a day inside it. A change of wheels races a booking, a cut, a tick, a cancellation and another change. A master's removal races their invitation, and the use of its link. Most are tried in only 8 to 14 orders, and 32 bookings also race on the built server. So do 10 changes of wheels and 16 invitations with one name, and two masters race for a name in a scene.
- Everything on the page, including screens that are out of date, lost replies and restarts.

src/model.tests also compares the whole server with a plain model, over generated histories, and src/stay_plan.tests does the same for a single plan.

## Reading the code
Start at share/stays.stet, which says what a batch needs on each day, src/stay_plan.stet, which plans it around closed days, and src/ledger.stet, which says what fits. src/state.stet has the saved data and its rules, and src/access.stet says who may see and do what. The other files in src/ export what the screens in site/src/ call. `busy_cellar()` in src/season.tests fills a cellar for `stet eval`.

The page uses Stet's look, data table, dialogs, menus, toasts, tooltips, avatars and icons. The month grids and the timeline are drawn by hand, since they're calendars and not rows to sort. The work list is a plain list, because its order is the order of the work. Farms and recipes are few enough to pick from a select and from buttons, so there's no combobox.

## Putting it online
Stet's pages are experimental. A release from before closed days can't open this one's data, so take a backup before you upgrade. An upgrade doesn't disable anyone, so if a master left in the week before it, check People for invitations too.

For a hosting service, run `stet release --verify --target x86_64-linux-gnu` and then `stet deploy docker`, which adds a Dockerfile and out/backup. Ship everything in out/, and give it these settings. `stet doc DEPLOY BACKUPS` has the rest.
- HOST=0.0.0.0 serves other machines, and PORT is 8080 by default. HOSTS lists the names that people call it by, separated by commas, such as cellar.example.com or a router's nas.lan or nas.fritz.box. The server refuses any other, apart from an address or a local name such as localhost.
- STET_BEHIND_PROXY=https says that a proxy in front of it handles TLS. With no proxy, as on a local network, set it to `none`. Passwords and cookies then travel unencrypted.
- DATA is the folder that it saves in, which has to be on a disk that lasts. After the first start, set DATA_THERE=1, so that it won't start empty if that disk is missing. Back it up with `out/backup --from FOLDER --to NEW_FOLDER`, and never with cp.
- ADMIN_EMAIL and ADMIN_PASSWORD add a cellar master. Use an address that's yours, since its mail can reset the password. If no master can sign in, a new address adds another.
- SMTP is the mail relay's HOST:PORT, and SMTP_LOGIN is user:password@HOST if it needs a login. MAIL_FROM is the sender's address, and SITE_URL is where a mail's links lead.
