# Reviews

## 2027-01-08, at d2490f1
**No bug found.**

### What I tried
I used the built server, with Chromium and a stand-in mail relay, and scenes where time had to pass.
- **Old screens:** a save that crosses a correction by double click, by Enter twice, offline and on a choice. Twelve saves at once, and a save replayed after a kill. Nothing newer was overwritten without a refusal first.
- **Access:** a visitor and a member at a secretary's calls and spreadsheets, two people sharing a browser, a secretary demoted with the sheet open, and two admins removing each other at once.
- **Events:** an open editor under nine runs of another secretary's changes. "Remove event" with Escape, a double click, and a change and a sign-in while it asks.
- **The sheet:** at 360 pixels, and as a PDF of eight pages in light and dark mode. "Nothing to declare" is gathered if it lasts through the last day, and marked if it expires on it.
- **Dates and text:** six months from August 31 into a leap year, tabs left open over that midnight, years 0027 and 9999, UTC+14, and odd answers and pasted lists.
- **Mail:** refused and deferred addresses held up no others. 1,000 invitations each came once, with none repeated after a restart.
- **Size:** 1,000 joined members with 20 answers each, three quarters of them 1,000 characters long. Each call that I timed took under a second, and the sheet took 12 s to draw.

I didn't try an upgrade from older data, or how long an erased answer stays on disk.

### For the owner to decide
None of these breaks a written rule, but each could hurt someone. The worst is first.
1. **Should the sheet tell apart two people who have the same name?** Two John Smiths get identical headings, one above "Penicillin allergy" and the other above "Nothing to declare: Medical conditions". The sheet has no email address, and members can rename themselves.
2. **Should "Nothing to declare" ask before it replaces a typed answer?** It's beside Save. One press replaced "Asthma, Penicillin allergy", with no undo or history. On the sheet, that slip is now just a name in the quiet line.
3. **Should a secretary be told of mail that never went?** After a four-day outage of the relay, Ann got no reminder and the overview said "Reminded Jul 1, 2027", as README.md warns. A reminder or an invitation that the relay refuses is also counted as sent, and only the server's log says otherwise.
4. **Should two people at one address get a warning?** Inviting Sue as a secretary, and then Tom as a member at her address before she accepts, turns Sue into Tom, a member. A pasted list with Mum and Kid at one address invites only Mum, and doesn't say whom it skipped.
5. **Should an entry that runs over a printed page repeat its name?** With a 120-line medical answer, the name was on page 3, and pages 4 to 6 had that person's answers and no name. An entry that fits on a page stayed whole.
6. **Should an answer accept what an account does?** An email detail refuses zoë@example.com, though she can sign in with it. A phone detail refuses a number in Arabic or full-width digits.

## 2027-01-08, at 8cb0e00
**One small bug.** This review looked where the one above didn't.

### The bug
**An admin who's added by ADMIN_EMAIL doesn't get both spellings of an accented domain.**
- **Input:** start on an empty folder with `ADMIN_EMAIL=zoe@müller.example`. Sign in as zoe@xn--mller-kva.example with the right password, and then ask "Forgot your password?" for that address. Sign in as zoe@müller.example, and paste `Zoe, zoe@xn--mller-kva.example` as a list of invitations.
- **Right answer:** she's signed in, the link comes, and the list invites nobody. NOTES.md says that such a domain is saved and shown as xn--mller-kva.example, that either spelling signs in, and that a pasted list skips anyone who has an account.
- **What it did:** the sign-in got "Those details don't match an account.", and no link came. The list invited her again, so People had two accounts for one mailbox: an admin shown as zoe@müller.example, and a member. The spelling in ADMIN_EMAIL does sign in and get a link, though that mail is addressed to the other spelling.

A member who was invited as zoe@müller.example by the release at 1e61d90 is also invited a second time after an upgrade.

### What I tried
I used the built server, with Chromium and a stand-in mail relay, and scenes where time had to pass.
- **Upgrades** from 1e61d90 and e70ed59, with mail waiting and editors open. Answers, dates, events and links survived, and the mail came once. An old tab's answer was refused before it could replace a correction, and its event editor couldn't save. Going back was refused, and lost nothing.
- **Erasing:** a replaced answer, a removed detail's and a leaver's were in no file a day later, even with a restart every hour. So too after three days switched off. No answer was in the log, or in the browser's local or session storage while its save waited.
- **Running it:** a journal that's cut short, empty, missing or has a flipped bit, two servers on one folder, DATA_THERE, and no mail settings. Each was refused or logged. A restart gave no role to a demoted, departed or plain member whose address was in ADMIN_EMAIL.
- **Accounts:** a withdrawn link, a leaver's link and session, other sessions after a new password, Back after signing out, and mail commands in a name.
- **Real keys, mouse and touch:** half-typed and impossible dates, fractions of a month, double clicks and taps, a drag while a row is removed, ten tabs, and a reload in the event editor. If a blank or unfit answer is given elsewhere while I type, my field closes and a notice quotes my text. Nothing is overwritten.
- **Dates:** today in some 580 time zones, and browsers that are a day ahead of the club or 11 hours behind it.
- **Size:** 300 events, an editor with 1,001 chosen, the overview and the sheet during ten saves a second, and a pasted list of 10,000. The slowest page was the sheet, at 5 s.

I couldn't try out/backup or the Dockerfile, since this copy of Stet lacks the tool that `stet deploy docker` needs.

### For the owner to decide
None of these breaks a written rule. The worst is first.
1. **Should "Make secretary" and "Make admin" ask first?** An open menu moves with its row. With the pointer on "Mark as left" for Bo, he renamed himself Robert and moved down one row. A click just after that landed on "Make secretary", with no question or message, and he could download everyone's answers. A new invitation above him moves the menu too. It takes unlucky timing, which I scripted.
2. **Should closing the event editor ask, if it has unsaved picks?** One click beside it, or one Escape just after picking someone, discards the name and the whole hand-picked list. That's the kind of slip for which "Remove event" now asks.
3. **Should "Nothing to declare" appear where "Change" was?** This adds to question 2 above. On My details at 1,280 pixels, with the six suggested details and answers from an earlier day, two clicks on Change for Dietary needs, 0.65 s apart, replaced "No nuts". A quick double click is safe.
4. **Should People show that an invitation has expired?** After eight days Ann's link is refused, "Get a new link" sends nothing, she gets no reminders, and she's still just "Invited". Pasting the list again skips her, so a club's latecomers have to be invited again one at a time.
5. **Should a long link in a hint wrap?** One of 84 characters runs off its card, and makes the form 609 pixels wide on a phone of 360.
