# Notes

## Open questions
- Should an address whose domain has a symbol in it, such as zoe@☃.example, be refused? Stet's mail library gives such a domain no xn-- spelling, so the app can't tell that zoe@xn--n3h.example is the same mailbox, and each could be invited. For now both are taken, as before.

## Rules that always hold
Who may see and do what:
- A visitor can only sign in, or choose a password by a mailed link. Nobody joins without an invitation.
- No mailbox gets a second account through another spelling of its domain.
- A member sees only their own answers. They also see the club's name, its questions and the coming events that they're going to.
- Nothing that a plain member is shown or mailed depends on who else is going to an event, or on an event that they aren't going to.
- Only I can give, confirm or correct my answers. A secretary may read them, as my form tells me.
- A secretary is a member who also lists the details and their shelf lives, plans events, reads everyone's answers, prints an event's sheet, sends reminders and invites members. Nobody else can.
- An admin is a secretary who also gives out roles.
- Nobody's role is raised from the People menu without a yes to a question that names them.
- Nobody joins as a secretary or an admin on the word of someone who is no longer an admin. When an admin is marked as left or given a lower role, everyone who hasn't accepted, and whose role they gave, becomes a plain member in the same step.

Answers:
- My form holds my details that are expired, blank or no longer fit, and no others.
- Nobody is shown as up to date on an answer that they couldn't confirm as it stands. It counts as a blank does, for every date: on every form, in the overview, in the offers of an early check and in reminders.
- Neither editing a question nor planning an event ever changes an answer or its date.
- Each answer expires one shelf life after the day that I last confirmed or corrected it. It's stale on the day that it expires, so six months from March 1 is good through August 31.
- Confirming or correcting one detail never refreshes another, whether mine or someone else's.
- Confirming never changes what an answer says.
- On the page, "Nothing to declare" never replaces my words until I've been shown them and said yes.
- However an answer is saved, a screen that's older than a correction or an erasure can neither confirm nor overwrite that answer.
- An answer's date is the day that it was saved. Nobody can choose it.
- For any coming date, a secretary sees every member who has a detail that will be expired or blank by then, or that no longer fits, and nobody else is counted as stale.
- An event's overview and sheet cover exactly those going and the details needed, and no answer that will be stale on its last day is shown there as good.
- Whatever a member typed for a needed detail is on the sheet in full, on a line of its own.
- On the sheet, each needed detail appears exactly once under each person.
- A reminder may depend on whether an answer fits, and on nothing else that it says.

## Other rules
- A shelf life is 1 to 120 calendar months. One that ends in a shorter month ends on its last day, so six months from August 31 is the end of February.
- Days go by the club's time zone, which is UTC until a secretary sets it.
- A new shelf life applies to a detail's answers at once.
- An answer that no longer fits can be replaced but not confirmed. Screens mark it "No longer fits", even if it has also expired, and show its wording and when it was confirmed, with no expiry. The spreadsheet has "no longer fits" in place of that date. If an edit makes it fit again, it stands by its old date.
- A screen from before a question was edited can't confirm or correct its answer either.
- If an answer is corrected elsewhere while my field for it is open, my next save is refused and I'm shown the correction. A second press replaces it, though "Nothing to declare" still asks.
- A decision on the People screen is refused if that person's role, or whether they've left, has changed since it was shown.
- "Make secretary" and "Make admin" ask first, even about an admin. The question gives the person's name and address, and says that they'll be able to read everyone's answers. Backing out changes nothing. If their role, or whether they've left, changes while it's open, a yes is refused.
- A question, a role or a leaver's status that's put back exactly doesn't make a screen old. An answer that's changed and changed back does.
- A role's giver is whoever last set it, by an invitation or under People. "Invite again" doesn't change that. Where none was recorded, any admin's removal counts, unless that admin was only invited and so could give no roles.
- Those whose roles end with an admin stay invited, and their links still work. A remaining admin can give the roles again, but restoring the old admin restores none. Whoever removed the admin is told how many invitations changed, if any. People who have accepted keep their roles.
- If an admin was removed by a release from before saved/0003, their waiting invitations keep their roles until the next admin is removed. That's a limit of the upgrade, after which an admin should check everyone who's listed as an invited secretary or admin.
- Removing a detail erases everyone's answers to it. No two details have the same name, ignoring case, spacing and invisible characters.
- An erased or replaced answer can stay in the server's files for a day, and stays in earlier backups.
- "Nothing to declare" is an answer where the secretary allows it, and expires like any other. An answer can't be made blank again.
- The "Nothing to declare" button asks first if it would lose words: a saved answer that was typed or chosen, even a stale one, or anything visible in the field. The question names the detail and quotes them, both if they differ. Backing out saves nothing and keeps what's in the field. If the answer is corrected elsewhere while the question is open, a yes is refused, and my next press asks about the correction.
- An answer has up to 1,000 characters. Something in an answer or a name has to be visible.
- A one-line answer, which includes a phone number or an email address, can't have a line break of any kind, or a NUL. A saved one that does no longer fits. A paragraph can have them.
- A new name for an event, a detail, a person or the club can't have a line break or a NUL either. One that's already saved stays, and doesn't hold up other edits.
- A phone number has at least five digits, in any script. An email answer can be any address that an account can have. Both are kept as typed.
- I can confirm or correct any of my details early, under My details.
- An event's last day is its first unless another is given. It can't be before the first, or have passed, though the first may have. Answers are judged for the last day. Once that's over, the event is hidden and can't be edited.
- An event is for the whole club or for chosen people, and needs every detail or chosen ones. The whole club and every detail are the defaults, also for events from before saved/0004, and include later additions. A chosen list never grows by itself, and an empty one means nobody, or nothing.
- Those who are only invited can be chosen. Someone who has left isn't going, and isn't offered, but stays on a list that they were on, so they're going again if they're let back in. A withdrawn invitation or a removed detail drops off chosen lists for good.
- An old screen never undoes another secretary's change to who's going or what's needed. Its save is refused, and a second press keeps both changes. If either of them switched to or from the whole club, or every detail, the later change to that list is dropped.
- "Remove event" asks first, by the event's saved name. Backing out changes nothing, and keeps any unsaved edits. If the event is changed while the question is open, a yes is refused, and has to be given again.
- An event's form holds the needed details that are on my ordinary form, and those that would expire by its last day. It leaves out any that would expire again by then, and the secretary sees those as "too early to ask". I'm offered it as an early check if it adds anything to my ordinary form.
- A link to an event that I'm not going to, or that's over or doesn't exist, gives my ordinary form. A link to a date, as in the whole club's reminder, gives the form of every detail for that date.
- An event's overview, sheet and spreadsheet have only those going and the details needed. The overview's date field is labelled "Whole club on", whether or not an event is chosen. A date that's typed there shows the whole club and every detail, even on an event's day. The overview of an event that's over or removed is the whole club's for today, and says so. Its sheet, spreadsheet and reminder are refused.
- An event's sheet has its name, its dates and the day that it was made. It lists everyone going by name, with their sign-in address quietly beside it, on screen and on paper. A long address wraps, and people whose names read the same are in order of address. Under each, the needed answers that aren't gathered (below) are in full, in the club's order. One that won't be good on the last day is marked "Blank", "No longer fits", "Expired", or "Expires" with the date.
- On the sheet, answers that were given by the "Nothing to declare" button, and will be good on the last day, have no lines of their own. The person's entry ends with one quiet line of those details' names, in the club's order, as in "Nothing to declare: Medical · Diet". It's left out if there are none. It wraps, and is the same on a phone and on paper. Anything typed keeps its own line, even those very words, and a "Nothing to declare" that won't be good on the last day keeps its line and its mark.
- Earlier answers aren't shown, so the overview of a date that has passed is today's, and says so.
- The overview counts secretaries, admins and people who haven't yet accepted their invitation. It and the spreadsheet leave out those who have left.
- Someone who has left can't sign in. Their answers stay until a secretary erases them, which can't be done to a current member. If they come back after that, their form is blank. One number is kept about the erased answers, so that their old screens are still refused. Erasures from before saved/0002 have no such number.
- A reminder names the details to check, and never quotes an answer. A member's reminder is queued at most once a day for the whole club and once for each event, and only if they've joined and have something on that form.
- An event's reminder goes only to those going. It names the event and its dates, and links to its form. Each event has its own "Reminded" day for each member, and its reminders neither delay nor replace any others, nor they its own. A waiting email isn't sent if its member is no longer going, or the event is removed or over.
- "Reminded" is the day that the reminder was asked for, whenever its mail went.
- Automatic reminders are off at first. They cover what's expired or blank, and go out at midnight UTC to those who haven't been reminded for 14 days.
- A pasted list of invitations skips anyone who has an account. If a line can't be read, or has a second @, nobody is invited.
- An account's address may have accents. Either spelling of its domain, such as müller.example and xn--mller-kva.example, finds the account for signing in, reset links and invitations, however and whenever it was added. So do capitals and full-width letters. An invitation saves and shows the xn-- spelling, and ADMIN_EMAIL its own.
- If ADMIN_EMAIL is another spelling of an account's address, nobody is added or given a role, and the log says why.
- Where older data has an account under each spelling, both stay, and each spelling finds its own.
