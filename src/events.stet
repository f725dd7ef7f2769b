// The club's coming events. Members are asked early about whatever would run out before one.
import calls { Edit, Seen }
import time { Date }
import server/backend { Now, Staff, Tx, User }
import ../share/visible
import ./details
import ./state { Event, State }
import ./status { Age }

pub type EventName = state.EventName

pub data Plan { name: EventName, day: Date }
pub data ListedEvent { key id: Text, plan: Plan }

// The soonest is first. An event is still coming on its own day.
pub fn upcoming(db: State, now: Moment) -> List<ListedEvent> {
  today = db.club.today(now)
  listed = db.events.all().map(row => ListedEvent { id: row.key(), plan: plan_of(row.value()) })
  listed.filter(it => it.plan.day >= today).sorted_by(it => it.plan.day)
}

export query list(_: Staff, db: State, now: Now) -> List<ListedEvent> { upcoming(db, now) }

// `count` is how many of a member's details are good today, and worth confirming before the event.
pub data EarlyCheck { key id: Text, plan: Plan, count: Int }

export query my_early_checks(user: User, db: State, now: Now) -> List<EarlyCheck> {
  ages = status.ages(db, user.id, details.in_order(db))
  early_checks(ages, upcoming(db, now), db.club.today(now))
}

// This isn't given the State, so privacy.stet's proof needn't look inside it.
fn early_checks(ages: [Age], coming: [ListedEvent], today: Date) -> List<EarlyCheck> {
  coming.filter_map(event => {
    count = ages.count(it => it.is_due(today, event.plan.day) and not it.is_due(today, today))
    if count > 0 { some(EarlyCheck { id: event.id, plan: event.plan, count }) } else { none }
  })
}

export mutation add(_: Staff, edit db: State, edit tx: Tx, plan: Plan) {
  save(edit db, tx.new_id(), plan, tx.now)
}

export mutation update(_: Staff, edit db: State, now: Now, id: Text, change: Edit<Plan>) -> Plan {
  saved = db.events.get(id) else fail calls.not_found("That event has been removed.")
  plan = change.over(plan_of(saved))
  save(edit db, id, plan, now)
  plan
}

export mutation remove(_: Staff, edit db: State, seen: Seen<ListedEvent>) {
  id = seen.value.id
  saved = db.events.get(id) else return
  seen.check_unchanged(ListedEvent { id, plan: plan_of(saved) })
  db.events.remove(id)
}

fn plan_of(event: Event) -> Plan { Plan { name: event.name, day: event.day } }

fn save(edit db: State, id: Str, plan: Plan, now: Moment) {
  visible.check_name(plan.name, field: "name")
  if plan.day < db.club.today(now) { fail calls.invalid("That date has passed.", field: "day") }
  db.events.put(id, Event { name: plan.name, day: plan.day })
}
