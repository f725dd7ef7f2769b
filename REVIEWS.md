# Reviews

## 2027-01-08, at d2490f1
**No bug found.**

### What I tried
I used the built server, with Chromium and a stand-in mail relay, and scenes where time had to pass.
- **Old screens:** a save that crosses a correction by double click, by Enter twice, offline and on a choice. Twelve saves at once, and a save replayed after a kill. Nothing newer was overwritten without a refusal first.
- **Access:** a visitor and a member at a secretary's calls and spreadsheets, two people sharing a browser, a secretary demoted with the sheet open, and two admins removing each other at once.
- **Events:** an open editor under nine runs of another secretary's changes. "Remove event" with Escape, a double click, and a change and a sign-in while it asks.
- **The sheet:** at 360 pixels, and as a PDF of eight pages in light and dark mode. "Nothing to declare" is gathered if it lasts through the last day, and marked if it expires on it.
- **Dates and text:** six months from August 31 into a leap year, tabs left open over that midnight, years 0027 and 9999, UTC+14, and odd answers and pasted lists.
- **Mail:** refused and deferred addresses held up no others. 1,000 invitations each came once, with none repeated after a restart.
- **Size:** 1,000 joined members with 20 answers each, three quarters of them 1,000 characters long. Each call that I timed took under a second, and the sheet took 12 s to draw.

I didn't try an upgrade from older data, or how long an erased answer stays on disk.

### For the owner to decide
None of these breaks a written rule, but each could hurt someone. The worst is first.
1. **Should the sheet tell apart two people who have the same name?** Two John Smiths get identical headings, one above "Penicillin allergy" and the other above "Nothing to declare: Medical conditions". The sheet has no email address, and members can rename themselves.
2. **Should "Nothing to declare" ask before it replaces a typed answer?** It's beside Save. One press replaced "Asthma, Penicillin allergy", with no undo or history. On the sheet, that slip is now just a name in the quiet line.
3. **Should a secretary be told of mail that never went?** After a four-day outage of the relay, Ann got no reminder and the overview said "Reminded Jul 1, 2027", as README.md warns. A reminder or an invitation that the relay refuses is also counted as sent, and only the server's log says otherwise.
4. **Should two people at one address get a warning?** Inviting Sue as a secretary, and then Tom as a member at her address before she accepts, turns Sue into Tom, a member. A pasted list with Mum and Kid at one address invites only Mum, and doesn't say whom it skipped.
5. **Should an entry that runs over a printed page repeat its name?** With a 120-line medical answer, the name was on page 3, and pages 4 to 6 had that person's answers and no name. An entry that fits on a page stayed whole.
6. **Should an answer accept what an account does?** An email detail refuses zoë@example.com, though she can sign in with it. A phone detail refuses a number in Arabic or full-width digits.
