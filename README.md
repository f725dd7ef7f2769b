# Still Correct Details

A club's member details form, which asks each person only about the answers that have grown too old to trust.

A secretary lists the details that the club keeps, gives each a shelf life, and invites the members. Each member gets a short form of whatever is expired or blank, and confirms or corrects it. The secretary can enter an event's date to see whose details will be stale by then, email them a reminder, and download everyone's answers. NOTES.md has the rules and the open questions.

## Starting it
    ADMIN_EMAIL=you@example.com ADMIN_PASSWORD=… stet run --watch

Open http://127.0.0.1:8081, sign in with those, and go to Setup and then People. `stet run` prints each email in place of sending it. That and `stet test` need Node 22.15 or later. Secretaries and admins can read every answer, and any admin can demote or disable another.

The server is in src/, the page in site/, and what both use in share/. Start reading at share/freshness.stet, src/state.stet and src/answers.stet.

## What's proved
These are about the server, and rely on Stet's store and sign-in.

For every mutation and job (src/state.stet):
- Only its member saves an answer. Only a secretary erases one, or changes the details, the events or the club's settings.
- Saving one answer never changes another, or its date.
- An answer is dated with the club's today. Working out today in a time zone is only tested.
- Changing what an answer says raises its revision.

For the functions that decide:
- A confirmation or a correction is saved only if its screen had the answer's current revision, and a confirmation changes only the date (src/answers.stet). That an up-to-date one is accepted, and that a correction saves what was typed, are only tested.
- An answer expires its shelf life in calendar months after its own date, and nobody is asked again on the day that they answered (share/freshness.stet).
- A detail is due on the ordinary form just if it's blank or expired. A member's stale list for a date misses none of the details that it's given, and has none that would still be good (src/status.stet). Gathering the club's details and members for that is only tested.
- One function alone can look inside a saved answer, and it does so only for its member or a secretary (src/access.stet, src/main.stet). That members can't learn one another's dates, or whether they've answered, is only tested.

## What's only tested
Everything on the page, and reminders, events, invitations, the spreadsheet and the checks on an answer's format. The tests include old screens, simultaneous saves, lost replies, crashes and direct calls by the wrong person. test/large_club.py runs the built server with 1,000 invited members. Two more rules are checked at every save: a detail's answers go with it, and only a secretary sets someone else's name.

## Stet's parts
The page uses Stet's look, data_table, sortable, dialog, toasts, menus, combobox, avatar and icons. It leaves out tabs, since the overview's date may match none of the events, and tooltips, since many members will be on phones and the dates are written out instead.

## Putting it online
Stet's pages are experimental, and `stet doc KNOWN.pages` lists their known bugs.

For a hosting service, run `stet release --verify --target x86_64-linux-gnu` and then `stet deploy docker`, which adds a Dockerfile and out/backup. Ship everything in out/, and give it these settings. `stet doc DEPLOY BACKUPS` has the rest.
- HOST=0.0.0.0 serves other machines, and PORT is 8080 by default. HOSTS lists the names that people call it by, separated by commas, such as notes.example.com or a router's nas.lan or nas.fritz.box. The server refuses any other, apart from an address or a local name such as localhost.
- STET_BEHIND_PROXY=https says that a proxy in front of it handles TLS. With no proxy, as on a local network, set it to `none`. Passwords and cookies then travel unencrypted.
- DATA is the folder that it saves in, which has to be on a disk that lasts. After the first start, set DATA_THERE=1, so that it won't start empty if that disk is missing. Back it up with `out/backup --from FOLDER --to NEW_FOLDER`, and never with cp.
- ADMIN_EMAIL and ADMIN_PASSWORD add an admin. Use an address that's yours, since its mail can reset the password. If no admin can sign in, a new address adds another.
- SMTP is the mail relay's HOST:PORT, and SMTP_LOGIN is user:password@HOST if it needs a login. MAIL_FROM is the sender's address, and SITE_URL is where a mail's links lead.
