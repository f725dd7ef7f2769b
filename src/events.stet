// The club's coming events. Members are asked early about whatever would run out before one.
import calls { Edit, Seen }
import time { Date }
import server/backend { Now, Staff, Tx, User }
import ../share/visible
import ./details
import ./state { Event, State }
import ./status { Age }

pub type EventName = state.EventName

// What a secretary enters.
pub data Plan { name: EventName, day: Date, until: Date? = none }
pub data ListedEvent { key id: Text, plan: Plan }

// All that a member is told of an event.
pub data Heading { key id: Text, name: Text, first_day: Date, last_day: Date }

pub fn heading(id: Str, event: Event) -> Heading {
  Heading { id, name: event.name, first_day: event.day, last_day: event.last_day() }
}

// Returns each event with its id, the soonest first. One is still coming on its last day.
pub fn upcoming(db: State, now: Moment) -> List<(Text, Event)> {
  today = db.club.today(now)
  not_over = db.events.all().to_list().filter(((_, event)) => event.last_day() >= today)
  not_over.sorted_by(((_, event)) => event.day)
}

pub fn find(db: State, now: Moment, id: Str) -> Event {
  event = db.events.get(id) else fail calls.not_found("That event has been removed.")
  if event.last_day() < db.club.today(now) { fail calls.not_found("That event is over.") }
  event
}

export query list(_: Staff, db: State, now: Now) -> List<ListedEvent> {
  upcoming(db, now).map(((id, event)) => ListedEvent { id, plan: plan_of(event) })
}

// `count` is how many of a member's details are good today, and worth confirming before the event.
pub data EarlyCheck { event: Heading, count: Int }

export query my_early_checks(user: User, db: State, now: Now) -> List<EarlyCheck> {
  ages = status.ages(db, user.id, details.in_order(db))
  early_checks(ages, upcoming(db, now), db.club.today(now))
}

// This isn't given the State, so privacy.stet's proof needn't look inside it.
fn early_checks(ages: [Age], coming: [(Text, Event)], today: Date) -> List<EarlyCheck> {
  coming.filter_map(((id, event)) => {
    count = ages.count(it => it.is_due(today, event.last_day()) and not it.is_due(today, today))
    if count > 0 { some(EarlyCheck { event: heading(id, event), count }) } else { none }
  })
}

export mutation add(_: Staff, edit db: State, edit tx: Tx, plan: Plan) {
  save(edit db, tx.new_id(), plan, tx.now)
}

export mutation update(_: Staff, edit db: State, now: Now, id: Text, change: Edit<Plan>) -> Plan {
  plan = change.over(plan_of(find(db, now, id)))
  save(edit db, id, plan, now)
  plan
}

export mutation remove(_: Staff, edit db: State, seen: Seen<ListedEvent>) {
  id = seen.value.id
  saved = db.events.get(id) else return
  seen.check_unchanged(ListedEvent { id, plan: plan_of(saved) })
  db.events.remove(id)
}

fn plan_of(event: Event) -> Plan {
  Plan { name: event.name, day: event.day, until: event.until }
}

fn save(edit db: State, id: Str, plan: Plan, now: Moment) {
  visible.check_name(plan.name, field: "name")
  event = Event { name: plan.name, day: plan.day, until: plan.until }
  field = if plan.until is none { "day" } else { "until" }
  if event.last_day() < event.day {
    fail calls.invalid("The last day can't be before the first.", field: field)
  }

  if event.last_day() < db.club.today(now) {
    fail calls.invalid("That date has passed.", field: field)
  }

  db.events.put(id, event)
}
