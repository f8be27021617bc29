# Cheese Cellar

This is a web app for a cellar that ages cheese for several farms. For each batch, it reserves both the shelf space and the staff's time for turning and washing.

- **Farmers** choose a recipe, a number of wheels and an arrival date. The batch is confirmed, or they're offered the next date that fits. They can correct the number or cancel until the wheels are in.
- **Cellar hands** get each day's work list, to tick off or print, and a calendar of how full the cellar is.
- **The cellar master** also sets the shelves and the staff's minutes, writes the recipes, and invites everyone, since nobody can sign up. A master can demote or disable any other.

A day with 0 staff minutes is closed. A new batch is planned around closed days, within its recipe's leeway: care comes early, and a move or a handover waits. [NOTES.md](NOTES.md) has the rules in full.

## Trying it
You need Stet, and Node 22.15 or later. This starts an empty cellar, which is saved in data/:

    ADMIN_EMAIL=you@example.com ADMIN_PASSWORD=a-long-password stet run

1. Open http://127.0.0.1:8080 and sign in with that address and password. You're the cellar master.
2. Under **Capacity**, give each room 20 places and every day of the week 600 minutes, and save.
3. Under **Recipes**, add one named "Tomme". Give it 3 days of drying, turned every 1 day, and 6 days of ripening. A wheel takes 2 shelf places and 30 seconds to turn.
4. Under **People**, invite Ann, at ann@example.com, as a farmer. Her link is printed in the terminal, and isn't mailed. Open it in a private window, choose a password, and sign in as her.
5. As Ann, go to **Book**, choose the Tomme, and book 10 wheels that arrive today. The page says "The batch is confirmed." and shows "Tomme #1".
6. Ask for the same again. The page says that the drying room hasn't enough space today, and offers the date six days from now. Take that date and book it, and you have "Tomme #2".
7. As the master, open **Work**. Today's list has "Receive 10 wheels into the drying room", and "Turn 10 wheels", which takes 5 minutes.

## What's proved
`stet prove` proves the brief's three promises.

1. **A batch is accepted only if there are shelves and minutes for it on every day of its stay.** No change overbooks a day or cuts the capacity below what's promised, and what's booked is exactly what the batches need. Changes are made one at a time, so this holds when two farmers book at once. Within a farm's daily quota and the 365 days that are open for booking, a batch that fits is accepted, and one that doesn't is offered the earliest later date that does, if there is one.
2. **Editing a recipe never changes an accepted batch.** A batch is saved with its recipe as it's offered at that moment. After that it can only have its wheels changed until they're in, or be canceled.
3. **Farmers see only their own batches.** A farmer's list has all of theirs and no others. Other farms' batches and names make no difference to a farmer's replies, apart from the total room that they take.

These are proved too:
- Unless it's canceled, a batch gets its days in each room and each turning and washing, within its leeway. No change puts a job on a closed day, or closes today or a later day that has one.
- A day's work list has every job that's due, and no other. Only staff tick one, from its day on, and only with the batch's present number of wheels.
- Canceling and changing the wheels are allowed just when NOTES.md says, and a batch is listed as "Expected" just while its wheels are awaited.
- Only the master sets the capacity, writes recipes, manages accounts or acts for another farm.
- A new or changed name has a letter or a digit, and reads like no other, except for ADMIN_EMAIL's "Cellar master".

The store's rules, in src/rules/, are proved for every change, including any that's added later. They're also checked before each change is saved.

### Where the proofs stop
- They rely on Stet's sign-in for who is calling, and on its store. They start from an empty cellar, so they don't vouch for data from an earlier release, and they say nothing of a call that crashes.
- They say which batches and jobs a reply has, but not that it shows their details correctly.
- The proof of privacy covers only the calls that src/privacy.stet lists, so a new call could give something away. It leaves out the order of a farmer's list, other farms' ticks, the form's list of farms and the master's checklist. Nothing checks what could be learned from timing.

### What's only tested
`stet test --scripts` runs the tests, and then tries the built server at full size. They alone check:
- The whole page, the wording of refusals, which day most of them name, the order of lists, the calendar's figures and a batch's other statuses.
- That nobody can sign up, that an account gets the role that the master chose, what mail is sent, and that the invited staff are disabled when a master goes.
- The date in Paris, which names read alike, which characters are letters, and that every booking counts toward a farm's 400 a day.
- That a valid recipe, name or capacity is accepted as it was typed, and who may read the settings and the retired recipes.
- That data from earlier releases still opens, and that no route at all gives away another farm's batches.

The tests also compare the server with a plain model, and race changes against each other, mostly in only 8 to 14 orders.

## Limits
**When a master leaves, check People for accepted accounts that you don't know,** since one could be a spare address of theirs. Only the staff who are still invited are disabled with them. Enable any of those that you want, and invite them again.

- **The app goes by ticks and dates.** Delivered wheels can be canceled or lowered until they're ticked. A batch that never came counts as in from the next day, and a wrong number can't be mended then. Today can be booked at any hour. Wheels that are collected late hold no shelf.
- **Changes of wheels have no history.** A printed work list keeps the old number, so compare it with the screen before you copy its ticks.
- **Enter closed days before batches are booked across them,** since a day that has a job can't be closed, and a long recipe reaches beyond the year that's open for booking. Receiving, moving and handing over take no minutes, so any number of them fit on an open day.
- **No farm has a share of the cellar.** One can book all of it for a year, and cancel on the arrival day. From what fits, a farmer can work out the dates and sizes of others' bookings, and with only two farms, whose they are.
- **The master isn't told** of a recipe that no date fits, or of an invitation that bounced or expired. A farm that has batches can't have its address mended. One press makes anyone a master.
- **Some look-alike names pass,** such as one with a Cyrillic "а" for a Latin "a", or with an unseen character that NOTES.md doesn't list. So does one whose only letter is tiny or looks like punctuation.
- **The staff's Batches screen loads every batch that was ever booked,** so it gets slower over the years. A farm that books its 400 adds about 1.3 MB a day to it.
- **The page has some faults.** The calendar cuts off long figures, and has none on a tablet or a phone. On a slow connection, a date that's typed into the work list can open the wrong year. A recipe's description loses its line breaks, a long link in it overflows, and a batch doesn't show it. A batch that's cut short keeps its planned date in the staff's table.

## Reading the code
Start at share/stays.stet, which says what a batch needs on each day. Then, in src/, stay_plan.stet plans a stay around closed days, ledger.stet says what there's room for, and fitting.stet finds a date. state.stet has the saved data, rules/ has the rules on changing it, and access.stet says who may see and do what. The files that routes.stet lists export what the screens in site/src/ call. [AGENTS.md](AGENTS.md) says how to make a change.

The page uses Stet's look, data table, dialogs, menus, toasts, tooltips, avatars and icons. The month grids and the timeline are drawn by hand, since they're calendars and not rows to sort. The work list is a plain list, because its order is the order of the work. Farms and recipes are few enough to pick from a select and from buttons, so there's no combobox.

## Putting it online
Stet's pages are experimental. A release from before closed days can't open this one's data, so take a backup before you upgrade. An upgrade doesn't disable anyone, so if a master left in the week before it, check People for invitations too.

For a hosting service, run `stet release --verify --target x86_64-linux-gnu` and then `stet deploy docker`, which adds a Dockerfile and out/backup. Ship everything in out/, and give it these settings. `stet doc DEPLOY BACKUPS` has the rest.
- HOST=0.0.0.0 serves other machines, and PORT is 8080 by default. HOSTS lists the names that people call it by, separated by commas, such as cellar.example.com or a router's nas.lan or nas.fritz.box. The server refuses any other, apart from an address or a local name such as localhost.
- STET_BEHIND_PROXY=https says that a proxy in front of it handles TLS. With no proxy, as on a local network, set it to `none`. Passwords and cookies then travel unencrypted.
- DATA is the folder that it saves in, which has to be on a disk that lasts. After the first start, set DATA_THERE=1, so that it won't start empty if that disk is missing. Back it up with `out/backup --from FOLDER --to NEW_FOLDER`, and never with cp.
- ADMIN_EMAIL and ADMIN_PASSWORD add a cellar master. Use an address that's yours, since its mail can reset the password. If no master can sign in, a new address adds another.
- SMTP is the mail relay's HOST:PORT, or `log` to print each mail, and SMTP_LOGIN is user:password@HOST if it needs a login. MAIL_FROM is the sender's address, and SITE_URL is where a mail's links lead.
