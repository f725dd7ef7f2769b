# Notes

## Open questions
- **May a secretary read the answers, or only their dates?** The brief says that members see only their own. An emergency contact is no use unless someone can look it up, so secretaries can read them, and the form tells members so.
- **May a secretary answer for a member,** say after a phone call? For now they can't, so a date always means that the member vouched for the answer.
- **Is an answer still good on the day that it expires?** Here it isn't. Six months from March 1 is good through August 31, and stale for an event on September 1.

## Rules that always hold
Who may see and do what:
- A visitor can only sign in, or choose a password by a mailed link. Nobody joins without an invitation.
- A member sees only their own answers. They also see the club's name, its questions and its coming events.
- Only I can give, confirm or correct my answers.
- A secretary is a member who also lists the details and their shelf lives, enters events, reads everyone's answers, sends reminders and invites members. Nobody else can.
- An admin is a secretary who also gives out roles.

Answers:
- My form holds my expired and blank details, and no others.
- Each answer expires one shelf life after the day that I last confirmed or corrected it.
- Confirming or correcting one detail never refreshes another, whether mine or someone else's.
- Confirming never changes what an answer says.
- A screen that's older than a correction can neither confirm nor overwrite that answer.
- An answer's date is the day that it was saved. Nobody can choose it.
- For any coming date, a secretary sees every member who has a detail that will be expired or blank by then, and nobody else is counted as stale.

## Other rules
