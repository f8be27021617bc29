# Cheese Cellar

A calendar for a cellar that ages cheese for several farms. It reserves both the shelf space and the daily turning and washing that each batch will need.

- **Farmers** choose a recipe, a number of wheels and an arrival date. The batch is confirmed, or they're offered the next date that fits. They follow their own batches, and see nobody else's.
- **Cellar hands** get each day's work list, to tick off or print, and a calendar of how full the cellar is.
- **The cellar master** also sets the shelves and the staff's minutes, writes the recipes, and invites everyone. A master can demote or disable any other.

[NOTES.md](NOTES.md) has the rules, and the questions that the brief leaves open.

## Starting it

    ADMIN_EMAIL=you@example.com ADMIN_PASSWORD=a-long-password stet run --watch

Open http://127.0.0.1:8081 and sign in with those, as the cellar master. A checklist leads through the rest. `stet run` prints each invitation's link in place of mailing it, and a built server does the same with SMTP=log. Node 22.15 or later is needed.

    stet prove              # proves the claims
    stet test --scripts     # runs the tests, and then tries the built server

## What's proved
For every change that the server can make:
- No booking takes any day over its shelf places or its minutes, and no cut in the capacity leaves today or a later day over them. What's booked on a day is exactly the sum of what the batches need on it.
- A new batch has its recipe as it's offered at that moment, and a date that hasn't passed. After that it can only be canceled, once, from today or later. So no edit of a recipe changes it.
- Only the master changes recipes or the capacity, or books or cancels for someone else. Only staff tick off work.

For the functions that decide:
- The check on a booking passes exactly when its date is open and it fits on every day. The search for another date finds the earliest that fits, if there is one.
- A batch needs a place for all of its wheels, in the right room, on each day of its recipe, and enough minutes for the care that's due.
- Apart from the store's rules, just one function opens a saved batch, and it does so only for that batch's farmer or for staff.

The proofs rely on Stet's store, which makes one change at a time, and start from a cellar with no data.

## What's only tested
- What those proofs build on: the date in Paris, which weekday's or special day's minutes apply, and on which days care is due. Bookings are also compared with a slow model.
- That a batch which passes the check is then saved as it was asked for, and that the date which was found is the one shown.
- That no reply gives away another farm's batches. A farmer can tell how much room is left on a day, but not who has taken the rest.
- Who may see the work lists and the calendar or manage accounts, and when a farmer may cancel.
- The work lists and everything on the page, including farmers who book at once, screens that are out of date, lost replies and restarts.

## Reading the code
Start at share/stays.stet, which says what a batch needs on each day, and src/ledger.stet, which says what fits. src/state.stet has the saved data and its rules, and src/access.stet says who may see and do what. The other files in src/ export what the screens in site/src/ call. `busy_cellar()` in src/season.tests fills a cellar for `stet eval`.

The page uses Stet's look, data table, dialogs, menus, toasts, tooltips, avatars and icons. The month grids and the timeline are drawn by hand, since they're calendars and not rows to sort. The work list is a plain list, because its order is the order of the work. Farms and recipes are few enough to pick from a select and from buttons, so there's no combobox.

## Putting it online
Stet's pages are experimental.

For a hosting service, run `stet release --verify --target x86_64-linux-gnu` and then `stet deploy docker`, which adds a Dockerfile and out/backup. Ship everything in out/, and give it these settings. `stet doc DEPLOY BACKUPS` has the rest.
- HOST=0.0.0.0 serves other machines, and PORT is 8080 by default. HOSTS lists the names that people call it by, separated by commas, such as cellar.example.com or a router's nas.lan or nas.fritz.box. The server refuses any other, apart from an address or a local name such as localhost.
- STET_BEHIND_PROXY=https says that a proxy in front of it handles TLS. With no proxy, as on a local network, set it to `none`. Passwords and cookies then travel unencrypted.
- DATA is the folder that it saves in, which has to be on a disk that lasts. After the first start, set DATA_THERE=1, so that it won't start empty if that disk is missing. Back it up with `out/backup --from FOLDER --to NEW_FOLDER`, and never with cp.
- ADMIN_EMAIL and ADMIN_PASSWORD add a cellar master. Use an address that's yours, since its mail can reset the password. If no master can sign in, a new address adds another.
- SMTP is the mail relay's HOST:PORT, and SMTP_LOGIN is user:password@HOST if it needs a login. MAIL_FROM is the sender's address, and SITE_URL is where a mail's links lead.
