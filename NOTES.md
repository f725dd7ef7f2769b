# Notes

## Open questions
- **Was an admin removed by a release from before saved/0003, with an invitation still waiting?** Nothing records who gave those roles, and the upgrade changes none of them, so such a link gives its role until the next admin is removed. After upgrading, an admin should check everyone who's listed as an invited secretary or admin.

## Rules that always hold
Who may see and do what:
- A visitor can only sign in, or choose a password by a mailed link. Nobody joins without an invitation.
- A member sees only their own answers. They also see the club's name, its questions and its coming events.
- Only I can give, confirm or correct my answers. A secretary may read them, as my form tells me.
- A secretary is a member who also lists the details and their shelf lives, enters events, reads everyone's answers, sends reminders and invites members. Nobody else can.
- An admin is a secretary who also gives out roles.
- Nobody joins as a secretary or an admin on the word of someone who is no longer an admin. When an admin is marked as left or given a lower role, everyone who hasn't accepted, and whose role they gave, becomes a plain member in the same step.

Answers:
- My form holds my details that are expired, blank or no longer fit, and no others.
- Nobody is shown as up to date on an answer that they couldn't confirm as it stands. It counts as a blank does, for every date: on both forms, in the overview, in the offers of an early check and in reminders.
- Editing a question never changes an answer or its date.
- Each answer expires one shelf life after the day that I last confirmed or corrected it. It's stale on the day that it expires, so six months from March 1 is good through August 31.
- Confirming or correcting one detail never refreshes another, whether mine or someone else's.
- Confirming never changes what an answer says.
- However an answer is saved, a screen that's older than a correction or an erasure can neither confirm nor overwrite that answer.
- An answer's date is the day that it was saved. Nobody can choose it.
- For any coming date, a secretary sees every member who has a detail that will be expired or blank by then, or that no longer fits, and nobody else is counted as stale.
- A reminder may depend on whether an answer fits, and on nothing else that it says.

## Other rules
- A shelf life is 1 to 120 calendar months. One that ends in a shorter month ends on its last day, so six months from August 31 is the end of February.
- Days go by the club's time zone, which is UTC until a secretary sets it.
- A new shelf life applies to a detail's answers at once.
- An answer that no longer fits can be replaced but not confirmed. Screens mark it "No longer fits", even if it has also expired, and show its wording and when it was confirmed, with no expiry. The spreadsheet has "no longer fits" in place of that date. If an edit makes it fit again, it stands by its old date.
- A screen from before a question was edited can't confirm or correct its answer either.
- If an answer is corrected elsewhere while my field for it is open, my next save is refused and I'm shown the correction. A second press replaces it.
- A decision on the People screen is refused if that person's role, or whether they've left, has changed since it was shown.
- A question, a role or a leaver's status that's put back exactly doesn't make a screen old. An answer that's changed and changed back does.
- A role's giver is whoever last set it, by an invitation or under People. "Invite again" doesn't change that. Where none was recorded, any admin's removal counts, unless that admin was only invited and so could give no roles.
- Those whose roles end with an admin stay invited, and their links still work. A remaining admin can give the roles again, but restoring the old admin restores none. Whoever removed the admin is told how many invitations changed, if any. People who have accepted keep their roles.
- Removing a detail erases everyone's answers to it. No two details have the same name, ignoring case, spacing and invisible characters.
- An erased or replaced answer can stay in the server's files for a day, and stays in earlier backups.
- "Nothing to declare" is an answer where the secretary allows it, and expires like any other. An answer can't be made blank again.
- An answer has up to 1,000 characters, and a phone number at least five digits. Something in an answer or a name has to be visible.
- I can confirm or correct any of my details early, under My details.
- Before a saved event, I'm offered a second form, which adds the details that would expire by then. It leaves out any that would expire again before the day, and the secretary sees those as "too early to ask".
- An event is for the whole club. It can't be dated in the past, and is hidden once its day is over.
- Earlier answers aren't shown, so the overview of a date that has passed is today's, and says so.
- The overview counts secretaries, admins and people who haven't yet accepted their invitation. It and the spreadsheet leave out those who have left.
- Someone who has left can't sign in. Their answers stay until a secretary erases them, which can't be done to a current member. If they come back after that, their form is blank. One number is kept about the erased answers, so that their old screens are still refused. Erasures from before saved/0002 have no such number.
- A reminder names the details to check, and never quotes an answer. A member's reminder is queued at most once a day, and only if they've joined and have something to check.
- "Reminded" is the day that the reminder was asked for, whenever its mail went.
- Automatic reminders are off at first. They cover what's expired or blank, and go out at midnight UTC to those who haven't been reminded for 14 days.
- A pasted list of invitations skips anyone who has an account. If a line can't be read, or has a second @, nobody is invited.
- An account's address may have accents. A domain such as müller.example is saved and shown as xn--mller-kva.example, and either spelling signs in.
