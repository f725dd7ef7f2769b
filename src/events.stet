// The club's coming events. Those going are asked early about any needed detail that would run out.
import calls { Edit, Seen }
import time { Date }
import server/backend { Now, Staff, Tx, User }
import server/store
import ../share/selection { Selection }
import ../share/visible
import ./details
import ./state { Event, State }
import ./status { Age }

pub type EventName = state.EventName

// What a secretary enters.
pub data Plan {
  name: EventName,
  day: Date,
  until: Date? = none,
  going: Selection = :whole,
  needs: Selection = :whole,
}

pub data ListedEvent { key id: Text, plan: Plan }

// What screens and emails call an event by.
pub data Heading { key id: Text, name: Text, first_day: Date, last_day: Date }

pub fn heading(id: Str, event: Event) -> Heading {
  Heading { id, name: event.name, first_day: event.day, last_day: event.last_day() }
}

// It's none if the event is over, or there's no such event.
pub fn coming(db: State, now: Moment, id: Str) -> Event? {
  event = try db.events.get(id)
  if event.last_day() >= db.club.today(now) { event } else { none }
}

pub const over_or_removed = "That event is over, or has been removed."

// The soonest is first. An event is still coming on its last day.
export query list(_: Staff, db: State, now: Now) -> List<ListedEvent> {
  today = db.club.today(now)
  not_over = db.events.all().to_list().filter(((_, event)) => event.last_day() >= today)
  listed = not_over.map(((id, event)) => ListedEvent { id, plan: plan_of(event) })
  listed.sorted_by(it => it.plan.day)
}

// All that a member's screens may depend on, about an event that they're going to.
pub data MyEvent { heading: Heading, needs: Selection }

pub fn as_seen_by(member_id: Str, id: Str, event: Event) -> MyEvent? {
  if not event.going.has(member_id) { return none }
  MyEvent { heading: heading(id, event), needs: event.needs }
}

pub fn of_member(db: State, member_id: Str) -> List<MyEvent> {
  // It has each event that they're going to, once, and no others.
  claim result.strictly_sorted(by_id)
  claim every it in result {
    db.events.row(it.heading.id) is some(event)
      and as_seen_by(member_id, it.heading.id, event) == it
  }

  claim every id: Text {
    if db.events.row(id) is some(event) and as_seen_by(member_id, id, event) is some(it) {
      result.has(it)
    }
  }

  db.events.all().to_list().filter_map(((id, event)) => as_seen_by(member_id, id, event))
}

pub spec fn by_id(a: MyEvent, b: MyEvent) -> Bool { a.heading.id < b.heading.id }

// `count` is how many of a member's details are good today, and worth confirming before the event.
pub data EarlyCheck { event: Heading, count: Int }

export query my_early_checks(user: User, db: State, now: Now) -> List<EarlyCheck> {
  ages = status.ages(db, user.id, details.in_order(db))
  early_checks(ages, of_member(db, user.id), db.club.today(now))
}

// This isn't given the State, so privacy.stet's proof needn't look inside it.
fn early_checks(ages: [Age], mine: [MyEvent], today: Date) -> List<EarlyCheck> {
  not_over = mine.filter(it => it.heading.last_day >= today)
  not_over.sorted_by(it => it.heading.first_day).filter_map(event => {
    needed = ages.filter(it => event.needs.has(it.detail_id))
    count =
      needed.count(it => it.is_due(today, event.heading.last_day) and not it.is_due(today, today))
    if count > 0 { some(EarlyCheck { event: event.heading, count }) } else { none }
  })
}

// Returns the new event's id.
export mutation add(_: Staff, edit db: State, edit tx: Tx, plan: Plan) -> Text {
  id = tx.new_id()
  _ = save(edit db, tx, id, plan)
  id
}

export mutation update(
  _: Staff,
  edit db: State,
  edit tx: Tx,
  id: Text,
  change: Edit<Plan>,
) -> Plan {
  saved = coming(db, tx.now, id) else fail calls.not_found(over_or_removed)
  save(edit db, tx, id, change.over(plan_of(saved)))
}

export mutation remove(_: Staff, edit db: State, seen: Seen<ListedEvent>) {
  id = seen.value.id
  saved = db.events.get(id) else return
  seen.check_unchanged(ListedEvent { id, plan: plan_of(saved) })
  db.events.remove(id)
  for key in db.event_reminded_on.all().under(id).keys() { db.event_reminded_on.remove(key) }
}

fn plan_of(event: Event) -> Plan {
  Event { name, day, until, going, needs } = event
  Plan { name, day, until, going, needs }
}

// Returns the plan as it's saved.
fn save(edit db: State, tx: Tx, id: Str, plan: Plan) -> Plan {
  visible.check_name(plan.name, was: db.events.get(id)?.name, field: "name")
  Plan { name, day, until, going, needs } = plan
  var event = Event { name, day, until, going, needs }
  field = if plan.until is none { "day" } else { "until" }
  if event.last_day() < event.day {
    fail calls.invalid("The last day can't be before the first.", field: field)
  }

  if event.last_day() < db.club.today(tx.now) {
    fail calls.invalid("That date has passed.", field: field)
  }

  // An old screen may still offer a withdrawn invitation or a removed detail.
  event.going.retain(member_id => tx.members.get(member_id) is not none)
  event.needs.retain(detail_id => db.details.has(detail_id))
  db.events.put(id, event)
  plan_of(event)
}

// Takes a withdrawn invitation or a removed detail off every chosen list.
pub fn drop_from_lists(edit planned: store.Table<Text, Event>, gone_id: Str) {
  for id in planned.all().keys() {
    _ = planned.update(id, event => {
      event.going.retain(member_id => member_id != gone_id)
      event.needs.retain(detail_id => detail_id != gone_id)
    })
  }
}

pub spec fn is_coming(db: State, now: Moment, id: Str) -> Bool {
  db.events.row(id) is some(event) and db.club.today(now) <= (event.until else event.day)
}
