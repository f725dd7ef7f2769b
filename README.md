# Still Correct Details

A club's member details form, which asks each person only about the answers that have grown too old to trust.

A secretary lists the details that the club keeps, gives each a shelf life, and invites the members. Each member gets a short form of whatever is expired, blank or no longer fits its question, and confirms or corrects it. The secretary can enter a date to see whose details will be stale by then, email them a reminder, and download everyone's answers. They can also plan an event, with who's going and what it needs. It then has its own overview, form, reminders and spreadsheet, and a sheet to print. NOTES.md has the rules and the open questions.

## Starting it
    ADMIN_EMAIL=you@example.com ADMIN_PASSWORD=… stet run --watch

Open http://127.0.0.1:8081, sign in with those, and go to Setup and then People. `stet run` prints each email in place of sending it. That and `stet test` need Node 22.15 or later. Secretaries and admins can read every answer, and any admin can demote or disable another.

The server is in src/, the page in site/, and what both use in share/. Start reading at share/freshness.stet, src/state.stet and src/answers.stet.

## What's proved
These are about the server, apart from one about the sheet's lines. They rely on Stet's store and sign-in, and say nothing of a call that panics, which saves nothing.

For every mutation and job (src/state.stet), none of which may skip its proof:
- Only its member saves an answer. Only a secretary erases one, and only if its member has left or its detail is removed. A removed detail takes all of its answers with it.
- Saving one answer never changes another, or its date. Nor does editing a question change the answers to it, or their dates. Adding, editing or removing an event changes no answer or date.
- An answer is dated with the club's today. Working out today in a time zone is only tested.
- Giving, changing or erasing an answer raises its revision, which never goes back while the detail is kept.
- Only a secretary changes the details, the events, the club's settings or someone else's name.
- Only a secretary marks someone as reminded, or the server itself while automatic reminders are on. For an event, only a secretary does.

Confirming, correcting and erasing (src/answers.stet, src/records.stet):
- A confirmation or a correction is accepted just if its screen shows the current question, reply and revision, and the reply fits the question. "Nothing to declare" fits just where it's allowed. Whether a text fits is only tested.
- Nothing else saves an answer, whichever file it's in. src/main.stet claims that every `insert`, `put` and `update` of an answer is made inside one of those two, after the screen for that very answer has been checked, so any other fails `stet prove`. The build fails if code uses `get_to_edit`, which those claims couldn't see, or if the server makes up a screen with `Seen.of`. test/unchecked_saves.py tries each of these edits.
- That stops at what the server is told. It doesn't catch a page that fetches a fresh snapshot and sends it unseen, server code that forges a `Seen` by decoding one, or an `upgrade` that rewrites saved rows. Nor does it stop someone from editing the claims or package.stet, so review any change to those.
- A confirmation changes only the date. A correction saves what was typed, less the blank space at its ends.
- Erasing is accepted just for someone who has left, and takes all of their answers and nobody else's.

Forms, the overview and the sheet (share/freshness.stet, src/entries.stet, src/outlook.stet, src/records.stet):
- An answer expires its shelf life in calendar months after its own date, and nobody is asked again on the day that they answered.
- A member is sent each of the club's details, with their own answer, its date and its expiry. Those that are marked for their form are the blank and expired ones, and those that no longer fit. On the form for a date, so are those that would expire by then, unless today's answer would too. Their order, and that these queries aren't refused, are only tested.
- An event's form is the same for its last day, with just the needed details. A member gets it just if they're going and it isn't over.
- No form or record shows an answer as good if it couldn't be confirmed. It stands as "no longer fits" just if it fails the test that a confirmation makes, whatever the date.
- The overview is made from every account, for the day that was asked for, or today if that has passed. It lists everyone who hasn't left, each with just the details that will be blank or expired by then, or that no longer fit. A coming event's has just those going and the details needed, for its last day. That the query then sends it as it is, and the dates beside those details, are only tested.
- An event's sheet is made from every account. It has just those going who haven't left, each with their own answers to just the needed details, and an answer stands as good just if it will be on the last day. That the query then sends it as it is and doesn't refuse a coming event, its heading, the names and their order, and the words of the marks are only tested.
- On the page, each of a person's details goes either to a line of its own or to their "Nothing to declare" line, exactly once and in the order that it was sent (site/src/sheet_screen.stet). It goes to that line just if it was answered by the button and stands as good, so nothing that was typed ever does. An answer gets a mark just if it doesn't stand as good. Drawing those lines and marks, and wrapping them, are only tested.
- Someone may be reminded just if they've joined, haven't left, have something to check, and have waited long enough (src/reminders.stet). For an event they also have to be going, and only that event's reminders count. Giving that test the right details and number of days, noting the day, and queuing and sending the mail, are only tested.

Privacy (src/privacy.stet, src/access.stet, src/main.stet):
- Someone else's answer, its date, whether there is one, and whether they were reminded or erased make no difference to a member's replies or refusals, or to what the member's own saves leave for them to see. Nor does who else is going to an event, or whether there's one that the member isn't going to, or its name, dates or lists. That covers all three forms, the offers of an early check, `me`, confirming, correcting and renaming. It says nothing of timing. Signing in, passwords, that a secretary's calls refuse members, and that nobody else's save copies a secret to where a member can see it are only tested.
- Those things make no difference either to whether a member needs the reminder that a secretary sends, or to any reminder's subject or text.
- Two functions alone can look inside a saved answer. One does so only for its member or a secretary, and the code that mails a reminder never reaches it. The other tells only whether the answer fits a question.
- Changing what an answer says, but not whether it fits, makes no difference to whether someone needs a reminder, or to its subject or text. The function that queues reminders and the one that mails them look inside an answer in no other way. That doesn't stop them from comparing a saved answer with an exact guess, which any code can do.

The compiler also checks that the app calls none of Stet's ways to sign up, that it never sets someone else's password or address or gets round their rank, that only src/people.stet invites, and that only src/status.stet and the privacy proofs call `access.fits` (package.stet).

## What's checked at every save
Only an admin gives a role above a member's. That only an admin takes one away is only tested.

Whoever gives such a role to someone who hasn't accepted is recorded, and no change is saved that leaves it waiting on the word of someone who has left or is no longer an admin. That doesn't cover a role from before saved/0003, which has no recorded giver. That those end with any admin's removal, and that nobody else's role does, are only tested.

## What's only tested
Everything else on the page, including that it draws the details that are marked for the form, sends back what it showed and asks before removing an event. So is planning an event, which includes checking its dates, merging two secretaries' changes and dropping withdrawn invitations and removed details from its lists. So too are the counts in the offers of an early check, invitations, decisions on the People screen and the spreadsheets. The tests include old screens, simultaneous saves, lost replies, crashes and direct calls by the wrong person. src/model.tests compares the server with a plain model over generated histories of a club and its trips, src/invited_roles.tests does the same for invitations and roles, src/old_typing.tests interrupts a correction in generated ways, and test/large_club.py runs the built server with 1,000 invited members and a trip for them all.

## Stet's parts
The page uses Stet's look, data_table, sortable, dialog, toasts, menus, combobox, avatar and icons. It leaves out tabs, since the overview's date may match none of the events, and tooltips, since many members will be on phones and the dates are written out instead. An event's sheet is a list and not a data_table, since long answers to many details would make a table too wide for paper.

## Putting it online
Stet's pages are experimental, and `stet doc KNOWN.pages` lists their known bugs.

For a hosting service, run `stet release --verify --target x86_64-linux-gnu` and then `stet deploy docker`, which adds a Dockerfile and out/backup. Ship everything in out/, and give it these settings. `stet doc DEPLOY BACKUPS` has the rest.
- HOST=0.0.0.0 serves other machines, and PORT is 8080 by default. HOSTS lists the names that people call it by, separated by commas, such as notes.example.com or a router's nas.lan or nas.fritz.box. The server refuses any other, apart from an address or a local name such as localhost.
- STET_BEHIND_PROXY=https says that a proxy in front of it handles TLS. With no proxy, as on a local network, set it to `none`. Passwords and cookies then travel unencrypted.
- DATA is the folder that it saves in, which has to be on a disk that lasts. After the first start, set DATA_THERE=1, so that it won't start empty if that disk is missing. Back it up with `out/backup --from FOLDER --to NEW_FOLDER`, and never with cp.
- ADMIN_EMAIL and ADMIN_PASSWORD add an admin. Use an address that's yours, since its mail can reset the password. If no admin can sign in, a new address adds another.
- SMTP is the mail relay's HOST:PORT, and SMTP_LOGIN is user:password@HOST if it needs a login. MAIL_FROM is the sender's address, and SITE_URL is where a mail's links lead.

When you upgrade data from before saved/0003, look under People at everyone who's invited as a secretary or an admin. An admin who was removed before the upgrade may have given those roles, and the upgrade doesn't end them.

Events from before saved/0004 last one day, are for the whole club and need every detail. Once an event has a last day, a chosen list or a reminder, an earlier release won't start on the data.

The overview's "Reminded" is the day that a reminder was asked for, even if the relay is down. The mail waits for it, so after an outage a member can get two reminders in a day. After one of over three days they get none, though the overview says that they were reminded, and their next automatic one still waits 14 days.
