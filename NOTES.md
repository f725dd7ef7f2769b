# Notes

There are no open questions about the spec.

## Rules that always hold
Who may see and do what:
- A visitor can only sign in, or choose a password by a mailed link. Nobody joins without an invitation.
- No mailbox gets a second account through another spelling of its domain. The one exception is a domain with a symbol, such as ☃.example, which is taken though it isn't matched with its xn-- spelling.
- A member sees only their own answers, the club's name, its questions and the coming events that they're going to. Nothing that a plain member is shown or mailed depends on who else is going to an event, or on an event that they aren't going to.
- Only I can give, confirm or correct my answers. A secretary may read them, as my form tells me.
- A secretary is a member who also lists the details and their shelf lives, plans events, reads everyone's answers, prints an event's sheet, sends reminders and invites members. Nobody else can. An admin is a secretary who also gives out roles.
- Nobody's role is raised from the People menu without a yes. "Make secretary" and "Make admin" always ask, giving the person's name and address, and saying that they'll be able to read everyone's answers. Backing out changes nothing.
- Nobody joins as a secretary or an admin on the word of someone who is no longer an admin. When an admin is marked as left or given a lower role, everyone who hasn't accepted, and whose role they gave, becomes a plain member in the same step.

Answers:
- My form holds my details that are expired, blank or no longer fit, and no others.
- Nobody is shown as up to date on an answer that they couldn't confirm as it stands. It counts as a blank does, for every date: on every form, in the overview, in the offers of an early check and in reminders.
- An answer's date is the day that I last confirmed or corrected it, and nobody can choose it. It expires one shelf life later, and is stale on that day, so six months from March 1 is good through August 31.
- Confirming never changes what an answer says. Confirming or correcting one detail never refreshes another, whether mine or someone else's.
- Neither editing a question nor planning an event ever changes an answer or its date.
- On the page, "Nothing to declare" never replaces my words until I've been shown them and said yes. Those are a saved answer that was typed or chosen, even a stale one, and anything visible in the field. The question names the detail and quotes them, both if they differ. Backing out saves nothing and keeps what's in the field.
- However an answer is saved, a screen that's older than a correction, an erasure or an edit to the question can neither confirm nor overwrite that answer. That holds even if the answer has been changed back, though a question that's put back exactly makes no screen old. If my field or the question about "Nothing to declare" is open at the time, my next save or yes is refused and I'm shown the change. A second press goes ahead, and "Nothing to declare" then asks about the new words.

What a secretary sees and sends:
- For any coming date, a secretary sees every member who has a detail that will be expired or blank by then, or that no longer fits, and nobody else is counted as stale.
- An event's overview, sheet and spreadsheet cover exactly those going and the details needed, and no answer that will be stale on its last day is shown there as good.
- On the sheet, each needed detail appears exactly once under each person. Whatever they typed is there in full, on a line of its own, even if it's the words "Nothing to declare".
- A reminder names the details to check. It may depend on whether an answer fits, and on nothing else that it says.

## Other rules
Details and answers:
- A shelf life is 1 to 120 months, and a new one applies to a detail's answers at once. One that ends in a shorter month ends on its last day, so six months from August 31 is the end of February.
- Days go by the club's time zone, which is UTC until a secretary sets it.
- No two details have the same name, ignoring case, spacing and invisible characters.
- I can confirm or correct any of my details early, under My details.
- An answer that no longer fits can be replaced but not confirmed. Screens show its wording and when it was confirmed, with no expiry, and the spreadsheet has "no longer fits" in place of that date. If an edit makes it fit again, it stands by its old date.
- "Nothing to declare" expires like any other answer. An answer can't be made blank again.
- An answer has up to 1,000 characters. Something in an answer or a name has to be visible.
- A line break of any kind, or a NUL, is refused in a one-line answer, which includes a phone number or an email address, and in a new name for an event, a detail, a person or the club.
- A phone number has at least five digits, in any script. An email answer can be any address that an account can have. Both are kept as typed.
- An erased or replaced answer can stay in the server's files for a day, and stays in earlier backups.

People:
- An account's address may have accents. Either spelling of its domain, such as müller.example and xn--mller-kva.example, finds the account for signing in, reset links and invitations, and so do capitals and full-width letters. An invitation saves and shows the xn-- spelling, and ADMIN_EMAIL its own. If ADMIN_EMAIL is another spelling of an account's address, nobody is added or given a role, and the log says why.
- A pasted list of invitations skips anyone who has an account. If a line can't be read, or has a second @, nobody is invited.
- A decision on the People screen, including a yes to its question, is refused if that person's role, or whether they've left, differs from what was shown.
- A role's giver is whoever last set it, by an invitation or under People, and not whoever pressed "Invite again".
- Those whose roles end with an admin stay invited, and their links still work. A remaining admin can give the roles again, but restoring the old admin restores none. Whoever removed the admin is told how many invitations changed, if any.
- Someone who has left can't sign in, and isn't in the spreadsheet. Their answers stay until a secretary erases them. If they come back after that, their form is blank. One number is kept about the erased answers, so that their old screens are still refused.

Events:
- An event's last day is its first unless another is given. It can't be before the first, or have passed, though the first may have. Once it's over, the event is hidden and can't be edited.
- An event is for the whole club or for chosen people, and needs every detail or chosen ones. The whole club and every detail are the defaults, and include later additions. A chosen list never grows by itself, and an empty one means nobody, or nothing.
- Those who are only invited can be chosen. Someone who has left isn't going, and isn't offered, but stays on a list that they were on, so they're going again if they're let back in. A withdrawn invitation or a removed detail drops off chosen lists for good.
- An old screen never undoes another secretary's change to who's going or what's needed. Its save is refused, and a second press keeps both changes. If either of them switched to or from the whole club, or every detail, the later change to that list is dropped.
- "Remove event" asks first, by the event's saved name. Backing out changes nothing, and keeps any unsaved edits. If the event is changed while the question is open, a yes is refused, and has to be given again.
- I'm offered an event's form as an early check if it adds anything to my ordinary form. The secretary sees a detail that would expire again by the last day as "too early to ask".
- A link to an event that I'm not going to, or that's over or doesn't exist, gives my ordinary form. A link to a date, as in the whole club's reminder, gives the form of every detail for that date.

The overview and the sheet:
- The overview counts secretaries, admins and people who haven't yet accepted their invitation.
- Its date field is labelled "Whole club on". A date that's typed there shows the whole club and every detail, even on an event's day.
- For a date that has passed, or an event that's over or removed, the overview is the whole club's for today, and says so. That event's sheet, spreadsheet and reminder are refused.
- An event's sheet has its name, its dates and the day that it was made. It lists people by name, and then by address, which is shown quietly beside the name. Details are in the club's order, and an answer that won't be good on the last day is marked "Blank", "No longer fits", "Expired", or "Expires" with the date.
- A person's entry ends with their "Nothing to declare" line, if they have one, as in "Nothing to declare: Medical · Diet". That line and a long address wrap, on a phone and on paper.

Reminders:
- A member's reminder is queued at most once a day for the whole club, and once a day for each event. Each event has its own "Reminded" day for each member, and its reminders neither delay nor replace any others, nor they its own.
- An event's reminder names the event and its dates, and links to its form. A waiting email isn't sent if its member is no longer going, or the event is removed or over.
- Automatic reminders are off at first. They cover what's expired, blank or no longer fits, and go out at midnight UTC to those who haven't been reminded for 14 days.
