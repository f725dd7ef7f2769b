// An event's sheet, to print and take along.
import icons { Icon }
import locale
import ../../share/visible
import ../../src/entries { Entry }
import ../../src/records { Attendee }
import ../../src/status { Status }
import ./entry_summary { standing_text }
import ./event_dates { event_dates }
import ./layout { Shell }

view SheetScreen(id: Text) at "/events/{id}/sheet" in Shell {
  live sheet = await Server.records.event_sheet(id)
  live heading = @sheet.event

  <title>"Sheet for {@heading.name}"</title>
  <div class="event-sheet">
    <div class="row screen-only">
      <a class="button ghost" href="/overview?event_id={id}">
        <Icon name={icons.arrow_left}/>"Back to the event"
      </a>
      <button class="primary end" on.click={Window.print()}>
        <Icon name={icons.printer}/>"Print"
      </button>
    </div>
    <hgroup>
      <h1>{@heading.name}</h1>
      <p>{event_dates(@heading.first_day, @heading.last_day)}</p>
      <p>"{@sheet.people.size} going · Made on {locale.date(@sheet.made_on)}"</p>
    </hgroup>
    for person in by_name(@sheet.people) {
      lines = arrange(person.record.entries)
      <section>
        <div class="who"><h2>{person.name}</h2>" "<small class="muted">{person.email}</small></div>
        <dl>
          for entry in lines.own key entry.snapshot.id { <SheetLine entry={entry}/> }
        </dl>
        if not lines.gathered.is_empty() {
          names = lines.gathered.map(it => it.snapshot.question.label)
          <p class="muted">"Nothing to declare: {names.join(" · ")}"</p>
        }
      </section>
    }
  </div>
}

// Those whose names read the same stay in order of address.
fn by_name(take people: List<Attendee>) -> List<Attendee> {
  locale.sort_by(edit people, person => person.email)
  locale.sort_by(edit people, person => visible.part(person.name))
  people
}

// One person's details. Those that are `gathered` share the last line, which has just their names.
data Lines { own: List<Entry>, gathered: List<Entry> }

fn arrange(entries: [Entry]) -> Lines {
  // Just the button's answers that will be good are gathered, and the order is kept.
  claim result.gathered
    == entries.filter(it => it.snapshot.reply == some(:nothing) and it.status.standing == :fresh)
  claim result.own
    == entries.filter(it => it.snapshot.reply != some(:nothing) or it.status.standing != :fresh)

  // No detail is lost or repeated.
  claim is_permutation(result.own + result.gathered, entries)

  // Nothing that was typed, and no answer that needs a mark, is hidden behind a name.
  claim every entry in entries {
    if entry.snapshot.reply is some(:given(_)) or entry.status.standing is not :fresh {
      result.own.has(entry)
    }
  }

  Lines { own: entries.filter(it => not is_gathered(it)), gathered: entries.filter(is_gathered) }
}

// The last line has no marks, so a stale answer would look good there.
fn is_gathered(entry: Entry) -> Bool {
  entry.snapshot.reply is some(:nothing) and entry.status.standing is :fresh
}

view SheetLine(entry: Entry) {
  <div>
    <dt>{entry.snapshot.question.label}</dt>
    <dd>
      if entry.snapshot.reply is some(reply) { <span>{reply.wording()}</span>" " }
      if mark(entry.status) is some(words) { <strong>{words}</strong> }
    </dd>
  </div>
}

// It's none for an answer that will be good on the last day.
fn mark(status: Status) -> Text? {
  claim (result is none) == (status.standing is :fresh)

  match (status.standing, status.expires_on) {
    (:fresh, _) => none
    (:expiring, some(day)) => "Expires {locale.date(day)}"
    else => standing_text(status.standing)
  }
}
