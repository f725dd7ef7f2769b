# Still Correct Details

A club's member details form, which asks each person only about the answers that have grown too old to trust.

A secretary lists the details that the club keeps, gives each a shelf life, and invites the members. Each member gets a short form of whatever is expired, blank or no longer fits its question, and confirms or corrects it. The secretary can enter a date to see whose details will be stale by then, email them a reminder, and download everyone's answers. They can also plan an event, with who's going and what it needs. It then has its own overview, form, reminders and spreadsheet, and a sheet to print. NOTES.md has the rules.

## Starting it
    ADMIN_EMAIL=you@example.com ADMIN_PASSWORD=… stet run --watch

Open http://127.0.0.1:8081, sign in with those, and go to Setup and then People. `stet run` prints each email in place of sending it. That and `stet test` need Node 22.15 or later. Secretaries and admins can read every answer, and any admin can demote or disable another.

The server is in src/, the page in site/, and what both use in share/. Start reading at share/freshness.stet, src/state.stet and src/answers.stet.

## Limits that a secretary will meet
- Each member needs an email address of their own. If you invite a second person at an address whose invitation hasn't been accepted, they replace the first. A pasted list skips any address that's already in use, and doesn't say whom it skipped.
- Mail that the relay refuses still counts as sent. Only the server's log says otherwise.
- The overview's "Reminded" is the day that a reminder was asked for, even if the relay is down. The mail waits for it, so after an outage a member can get two reminders in a day. After an outage of over three days they get none, and their next automatic one still waits 14 days.
- An invitation expires after a week, but People still shows it as "Invited". Choose "Invite again" in that person's menu to send a new link.
- Closing the event editor discards any picks that you haven't saved, and doesn't ask first.
- An address whose domain has a symbol is taken, but isn't matched with its other spelling. So zoe@☃.example and zoe@xn--n3h.example can each get an account, though they're one mailbox.

## What's proved
The proofs are about the server, apart from one about the sheet's lines. They rely on Stet's store and sign-in, and say nothing of a call that panics, which saves nothing. An answer is *good* on a day if it fits its question and hasn't expired by then.

Whatever changes the data (src/state.stet):
- Only you can save your answers. Only a secretary can erase them, and only if you've left or the detail is removed. Removing a detail erases every answer to it.
- Saving one answer never changes another, or its date. Editing a question, or adding, editing or removing an event, changes no answer or date.
- An answer is dated the day that it's saved.
- Giving, changing or erasing an answer makes every earlier screen of it out of date, even if it's later changed back.
- Only a secretary changes the details, the events, the club's settings or someone else's name.
- Only a secretary marks someone as reminded. While automatic reminders are on, the server may too, but never for an event.

Confirming, correcting and erasing (src/answers.stet, src/records.stet, src/main.stet):
- A confirmation or a correction is accepted if its screen is up to date and the answer fits the question, and is refused otherwise. "Nothing to declare" fits only where it's allowed.
- Nothing else saves an answer, so no save skips that check.
- A confirmation changes only the date. A correction saves what was sent, less any blank space at its ends.
- Erasing someone's answers works once they've left, and never before. It takes all of theirs and nobody else's.

A member's forms (share/freshness.stet, src/entries.stet):
- An answer expires its shelf life, in calendar months, after its own date. So it never expires on the day that it was saved.
- Your form asks about exactly those details that are blank, expired or no longer fit. Each comes with your own answer, its date and its expiry.
- The form for a date adds those that would expire by then, unless an answer given today would too.
- An event's form is the form for its last day, with only the details that it needs. You get it only if you're going and it isn't over.
- An answer that you couldn't confirm is never called up to date. It's marked "No longer fits", whatever its date.

The overview, the sheet and reminders (src/outlook.stet, src/event_sheet.stet, site/src/sheet_screen.stet, src/reminders.stet):
- The overview lists everyone who hasn't left, each with exactly those details that won't be good on the chosen day. A day that has passed counts as today.
- An event's overview and sheet have exactly those going who haven't left, and the details needed, judged for its last day.
- The sheet has each person's own sign-in address and answers. Answers that won't be good on the last day are marked, and no others.
- Each needed detail appears once under each person. It joins their "Nothing to declare" line if they pressed that button and the answer will be good. Any other, including anything typed, has a line of its own.
- Someone is due a reminder if they've joined, haven't left, have something to check and have waited long enough since the last one, and otherwise they aren't. For an event they also have to be going, and only that event's reminders count.

Privacy (src/privacy.stet, src/access.stet, src/main.stet):
- Your forms, your offers of an early check, your account's name and role, and confirming, correcting or renaming tell you nothing of anyone else's answers. That includes their dates, whether there are any, and whether they were erased or their member was reminded.
- Nor do they tell you who else is going to an event, or anything about one that you aren't going to.
- None of those secrets affects what your reminder says, or whether you're due the one that a secretary sends.
- A reminder never quotes an answer. What an answer says affects it only through whether the answer fits.
- Server code can read an answer only for its member or a secretary. Otherwise it can learn only whether the answer fits a question, or equals an exact guess.

The compiler also checks that the app uses none of Stet's ways to sign up, to set someone else's password or address, or to act on someone of a higher rank, and that only src/people.stet and its part, src/invitations.stet, invite (package.stet).

### Where the proofs stop
These parts of the rules above are only tested:
- Working out today in the club's time zone, and whether a typed answer fits its question.
- That a form, the overview or the sheet is sent and not refused, and that the overview and the sheet are sent as they were worked out.
- The names beside the answers on the overview and the sheet, an event's heading, and the order of people and details.
- The overview's totals and bars, and the reason and date that it gives for each stale detail.
- A secretary's page for one member, including that it has that member's answers.
- Drawing any of this on the page, including the words of the sheet's marks and how its lines wrap.
- Giving the reminder rule the right details and number of days, and then noting the day and mailing those who are due.
- Signing in and passwords, that a secretary's calls refuse members, and that nobody else's save copies a secret to where a member can see it.

Nothing is proved about what a member could learn from timing.

For whoever changes the code: the old-screen check trusts what the page says that it showed. The proofs wouldn't catch a page that fetches the latest answer and sends it back unseen, server code that forges a `Seen` by decoding one, or an `upgrade` that rewrites saved rows. test/unchecked_saves.py shows six other ways round it that are caught. Review any change to the claims or to package.stet, since that could switch a check off.

## What's checked at every save
Only an admin gives a role above a member's. That only an admin takes one away is only tested.

Whoever gives such a role to someone who hasn't accepted is recorded, and no change is saved that leaves it waiting on the word of someone who has left or is no longer an admin. That doesn't cover a role from before saved/0003, which has no recorded giver. That those end with any admin's removal, and that nobody else's role does, are only tested.

No change is saved that adds a second account for a mailbox, under another spelling of its domain. That check knows a new account by its new name. Which spellings are the same, and that each finds the account, are only tested, and NOTES.md has one kind of domain that's left out.

## What's only tested
Everything else on the page, including that it draws the details that are marked for the form, sends back what it showed, and asks before removing an event, before giving a role and before "Nothing to declare" loses words. So is planning an event, which includes checking its dates, merging two secretaries' changes and dropping withdrawn invitations and removed details from its lists. So too are the counts in the offers of an early check, invitations, decisions on the People screen, keeping names to one line, and the spreadsheets. The tests include old screens, simultaneous saves, lost replies, crashes and direct calls by the wrong person. src/model.tests compares the server with a plain model over generated histories of a club and its trips, src/invited_roles.tests does the same for invitations and roles, src/mailboxes.tests for spellings of an address, src/declaring_nothing.tests presses that button over generated answers and typing, src/old_typing.tests interrupts a correction in generated ways, and test/large_club.py runs the built server with 1,000 invited members and a trip for them all.

## Stet's parts
The page uses Stet's look, data_table, sortable, dialog, toasts, menus, combobox, avatar and icons. It leaves out tabs, since the overview's date may match none of the events, and tooltips, since many members will be on phones and the dates are written out instead. An event's sheet is a list and not a data_table, since long answers to many details would make a table too wide for paper.

## Putting it online
Stet's pages are experimental, and `stet doc KNOWN.pages` lists their known bugs.

For a hosting service, run `stet release --verify --target x86_64-linux-gnu` and then `stet deploy docker`, which adds a Dockerfile and out/backup. Ship everything in out/, and give it these settings. `stet doc DEPLOY BACKUPS` has the rest.
- HOST=0.0.0.0 serves other machines, and PORT is 8080 by default. HOSTS lists the names that people call it by, separated by commas, such as notes.example.com or a router's nas.lan or nas.fritz.box. The server refuses any other, apart from an address or a local name such as localhost.
- STET_BEHIND_PROXY=https says that a proxy in front of it handles TLS. With no proxy, as on a local network, set it to `none`. Passwords and cookies then travel unencrypted.
- DATA is the folder that it saves in, which has to be on a disk that lasts. After the first start, set DATA_THERE=1, so that it won't start empty if that disk is missing. Back it up with `out/backup --from FOLDER --to NEW_FOLDER`, and never with cp.
- ADMIN_EMAIL and ADMIN_PASSWORD add an admin. Use an address that's yours, since its mail can reset the password. If no admin can sign in, a new address adds another.
- SMTP is the mail relay's HOST:PORT, and SMTP_LOGIN is user:password@HOST if it needs a login. MAIL_FROM is the sender's address, and SITE_URL is where a mail's links lead.

## Upgrading
The files in saved/ record each change to the saved data. These notes are for data that an earlier release wrote.
- **Before saved/0002,** erasing a leaver's answers kept no number, so if they come back, a screen from before that erasure may not be refused.
- **Before saved/0003,** a role had no recorded giver. Such a role, if it hasn't been accepted, ends when any admin who has joined is next removed. An admin who was removed before the upgrade may have given it, and the upgrade doesn't end it, so look under People at everyone who's invited as a secretary or an admin.
- **Before saved/0004,** an event had only a name and a date. Those events last one day, are for the whole club and need every detail. Once an event has a last day, a chosen list or a reminder, an earlier release won't start on the data.
- **A mailbox could get two accounts,** such as zoe@müller.example and zoe@xn--mller-kva.example. Both stay, and each spelling finds its own, so look under People, and withdraw the spare one or mark it as left.
- **A name or a one-line answer could have a line break or a NUL.** Such a name stays, and doesn't hold up other edits. Such an answer no longer fits, so its member is asked for it again.
