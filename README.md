# Still Correct Details

This is a web app that keeps a club's member details up to date. It asks each member only about the answers that have grown too old to trust.

A secretary lists the details that the club keeps, gives each a shelf life, and invites the members. Each member gets a short form of whatever is expired, blank or no longer fits its question, and confirms or corrects it. The secretary can enter a date to see whose details will be stale by then, email them a reminder, and download everyone's answers as a spreadsheet. They can also plan an event, with who's going and what it needs. It then has its own overview, form, reminders and spreadsheet, and a sheet to print.

Members see only their own answers. Secretaries and admins can read everyone's, and any admin can demote or disable another. NOTES.md has the rest of the rules.

## Trying it
You need Stet, and Node 22.15 or later. Start the server from this folder, and leave it running:

    ADMIN_EMAIL=secretary@example.com ADMIN_PASSWORD=try-this-password stet run

The first build takes a few minutes, and the server then prints `ready 8080`. It saves in the folder data/, and prints each email in the terminal in place of sending it.

1. **Sign in.** Open http://127.0.0.1:8080, and sign in as `secretary@example.com` with the password `try-this-password`.
2. **List a detail.** Go to Setup, and press "Add a detail". Give it the name `Emergency contact` and a shelf life of `6` months, and press "Save detail".
3. **Invite a member.** Go to People. Enter the name `Ann Lee` and the email `ann@example.com`, and press "Invite". The terminal prints her email, with a link that begins `http://127.0.0.1:8080/reset#`.
4. **Join as Ann.** Open that link, without the quotes around it. Enter the password `anns-own-password`, and press "Set password" and then "Sign in with it". Sign in as `ann@example.com`.
5. **Answer.** Her form says "1 detail to check". Type `Pat Lee, 07700 900123`, and press "Save". It now says "All done. Thank you!", and that her next check is in six months.
6. **See who is stale today.** Sign out, sign in as the secretary again, and go to Overview. It says "1 of 2 to chase". Ann is up to date, but you're a member too, called Admin, and your own contact is blank.
7. **See who will be stale by a date.** Under "Whole club on", enter the date a year from today. It now says "2 of 2 to chase", and gives the day on which Ann's contact expires. It adds "too early to ask", since even an answer that she gave today would run out by then.

Press Ctrl-C to stop the server. To start afresh, delete data/.

## Limits that a secretary will meet
- Each member needs an email address of their own. If you invite a second person at an address whose invitation hasn't been accepted, they replace the first. A pasted list skips any address that's already in use, and doesn't say whom it skipped.
- Mail that the relay refuses still counts as sent. Only the server's log says otherwise.
- The overview's "Reminded" is the day that a reminder was asked for, even if the relay is down. The mail waits for it, so after an outage a member can get two reminders in a day. After an outage of over three days they get none, and their next automatic one still waits 14 days.
- An invitation expires after a week, but People still shows it as "Invited". Choose "Invite again" in that person's menu to send a new link.
- Closing the event editor discards any picks that you haven't saved, and doesn't ask first.
- An address whose domain has a symbol is taken, but isn't matched with its other spelling. So zoe@☃.example and zoe@xn--n3h.example can each get an account, though they're one mailbox.

## What's proved
Stet's prover shows that these hold for every input. The proofs are about the server, apart from the one about the sheet's lines. They rely on Stet's store and sign-in, and say nothing of a call that panics, which saves nothing. An answer is *good* on a day if it fits its question and hasn't expired by then.

**Saving** (src/state.stet, src/answers.stet, src/records.stet, src/main.stet)
- Only you can save your answers, and only by confirming or correcting one. That's accepted if your screen is up to date and the answer fits the question, and is refused otherwise. "Nothing to declare" fits only where it's allowed.
- Giving, changing or erasing an answer makes every earlier screen of it out of date, even if it's later changed back.
- An answer is dated the day that it's saved. A confirmation changes only that date, and a correction saves what was sent, less any blank space at its ends.
- Saving one answer never changes another, or its date. Nor does editing a question, or adding, editing or removing an event.
- Only a secretary can erase answers, and only a leaver's or a removed detail's. Erasing a leaver's takes all of theirs and nobody else's, and removing a detail erases every answer to it.
- Only a secretary changes the details, the events, the club's settings or someone else's name, or marks someone as reminded. While automatic reminders are on, the server may mark them too, but never for an event.

**A member's forms** (share/freshness.stet, src/status.stet, src/entries.stet)
- An answer expires its shelf life, in calendar months, after its own date. One that you couldn't confirm is marked "No longer fits", whatever its date.
- Your form asks about exactly those details that are blank, expired or no longer fit, each with your own answer and its dates. The form for a date adds those that would expire by then, unless an answer given today would too.
- An event's form is the form for its last day, with only the details that it needs. You get it only if you're going and it isn't over.

**The overview, the sheet and reminders** (src/outlook.stet, src/event_sheet.stet, site/src/sheet_screen.stet, src/reminders.stet)
- The overview lists everyone who hasn't left, each with exactly those details that won't be good on the chosen day. A day that has passed counts as today.
- An event's overview and sheet have exactly those going who haven't left, and the details needed, judged for its last day. The sheet has each person's own sign-in address and answers, and marks just those that won't be good.
- Each needed detail appears once under each person. It joins their "Nothing to declare" line if they pressed that button and the answer will be good, and otherwise has a line of its own.
- Someone is due a reminder just if they've joined, haven't left, have something to check and have waited long enough since the last one. For an event they also have to be going, and only that event's reminders count.

**Privacy** (src/privacy.stet, src/access.stet, src/main.stet)
- Your forms, your offers of an early check, your account's name and role, and confirming, correcting or renaming tell you nothing of anyone else's answers or reminders, or even whether they have any. Nor do they tell you who else is going to an event, or anything about one that you aren't going to. None of those secrets affects what your reminder says, or whether you're due the one that a secretary sends.
- Server code can read an answer only for its member or a secretary. Otherwise it can learn only whether the answer fits a question, or equals an exact guess. A reminder depends on whether an answer fits, and on nothing else that it says.

The compiler also checks that the app uses none of Stet's ways to sign up, to set someone else's password or address, or to act on someone of a higher rank, and that only the module src/people invites (package.stet).

Three more rules aren't proved, but are checked at every save, which is refused if it breaks one:
- Only an admin gives a role above a member's.
- Whoever gives such a role to someone who hasn't accepted is recorded, and it waits only while they're an admin who hasn't left. That leaves out older roles, which have no recorded giver.
- No new account has the same mailbox as another, unless its domain has a symbol. The check knows a new account by its new name.

## What's only tested
Everything else is only tested, which includes these parts:
- **The page.** Tests check that it draws what the server sends and sends back what it showed, and that it asks before removing an event, before giving a role and before "Nothing to declare" loses words.
- **What the proofs start from.** That's today's date in the club's time zone, whether a typed answer fits its question, and which spellings of an address are the same.
- **The rest of each screen's data.** That's the names beside the answers, an event's heading, the order of people and details, the overview's totals, reasons and dates, and the counts in the offers of an early check. It's also only tested that a form, the overview or the sheet is sent and not refused, and that the last two are sent as they were worked out.
- **A secretary's page for one member, and the spreadsheets.** That includes whose answers they show.
- **Accounts.** Tests cover signing in by any spelling, passwords, invitations and decisions on the People screen. They check that only an admin takes a role away, that removing an admin ends the right roles and no others, and that names stay on one line.
- **Access.** Tests check that a secretary's calls refuse members, and that nobody else's save copies a secret to where a member can see it.
- **Planning an event.** That includes checking its dates, merging two secretaries' changes, and dropping withdrawn invitations and removed details from its lists.
- **Sending reminders.** That's giving the proved rule the right details and number of days, and then noting the day and mailing those who are due.

The tests include old screens, simultaneous saves, lost replies, crashes and direct calls by the wrong person. Generated histories of answers, events, roles and addresses are compared with plain models, and test/large_club.py runs the built server with 1,000 members. Nothing is proved about what a member could learn from timing.

## Putting it online
Stet's support for web pages is still experimental. For a hosting service, run `stet release --verify --target x86_64-linux-gnu` and then `stet deploy docker`, which adds a Dockerfile and out/backup. Ship everything in out/, and give it these settings.
- HOST=0.0.0.0 serves other machines, and PORT is 8080 by default. HOSTS lists the names that people call it by, separated by commas, such as notes.example.com or a router's nas.lan or nas.fritz.box. The server refuses any other, apart from an address or a local name such as localhost.
- STET_BEHIND_PROXY=https says that a proxy in front of it handles TLS. With no proxy, as on a local network, set it to `none`. Passwords and cookies then travel unencrypted.
- DATA is the folder that it saves in, which has to be on a disk that lasts. After the first start, set DATA_THERE=1, so that it won't start empty if that disk is missing. Back it up with `out/backup --from FOLDER --to NEW_FOLDER`, and never with cp.
- ADMIN_EMAIL and ADMIN_PASSWORD add an admin. Use an address that's yours, since its mail can reset the password. If no admin can sign in, a new address adds another.
- SMTP is the mail relay's HOST:PORT, and SMTP_LOGIN is user:password@HOST if it needs a login. MAIL_FROM is the sender's address, and SITE_URL is where a mail's links lead.

## Upgrading
The files in saved/ record each change to the saved data. These notes are for data that an earlier release wrote.
- **Before saved/0002,** erasing a leaver's answers kept no number, so if they come back, a screen from before that erasure may not be refused.
- **Before saved/0003,** a role had no recorded giver. Such a role, if it hasn't been accepted, ends when any admin who has joined is next removed. An admin who was removed before the upgrade may have given it, and the upgrade doesn't end it, so look under People at everyone who's invited as a secretary or an admin.
- **Before saved/0004,** an event had only a name and a date. Those events last one day, are for the whole club and need every detail. Once an event has a last day, a chosen list or a reminder, an earlier release won't start on the data.
- **A mailbox could get two accounts,** such as zoe@müller.example and zoe@xn--mller-kva.example. Both stay, and each spelling finds its own, so look under People, and withdraw the spare one or mark it as left.
- **A name or a one-line answer could have a line break or a NUL.** Such a name stays, and doesn't hold up other edits. Such an answer no longer fits, so its member is asked for it again.

## Changing the code
The server is in src/, the page is in site/, and what both use is in share/. Start with AGENTS.md, and then read share/freshness.stet, src/state.stet and src/answers.stet. `stet run --watch` serves the app at http://127.0.0.1:8081 and follows your edits. A change has to pass `stet prove --thorough` and `stet test --thorough --scripts`.

The check for old screens trusts what the page says that it showed. The proofs wouldn't catch a page that fetches the latest answer and sends it back unseen, server code that forges a `Seen` by decoding one, or an `upgrade` that rewrites saved rows. test/unchecked_saves.py shows six other ways round it that are caught. Review any change to the claims or to package.stet, since that could switch a check off.

The page uses Stet's look, data_table, sortable, dialog, toasts, menus, combobox, avatar and icons. It leaves out tabs, since the overview's date may match none of the events, and tooltips, since many members will be on phones and the dates are written out instead. An event's sheet is a list and not a data_table, since long answers to many details would make a table too wide for paper.
