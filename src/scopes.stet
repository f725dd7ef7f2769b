// Whom and what a secretary is looking at: one event, or the whole club on some day.
import time { Date }
import server/members { Member }
import ../share/selection { Selection }
import ./events { Heading }
import ./state { Event, State }
import ./status { Period }

pub data Scope { event: Heading?, going: Selection, needs: Selection, period: Period }

pub fn of_club(db: State, now: Moment, day: Date?) -> Scope {
  Scope { event: none, going: :whole, needs: :whole, period: status.period(db, now, day) }
}

// It's none if the event is over, or there's no such event.
pub fn of_event(db: State, now: Moment, id: Str) -> Scope? {
  event = try events.coming(db, now, id)
  Scope {
    event: events.heading(id, event),
    going: event.going,
    needs: event.needs,
    period: status.period(db, now, event.last_day()),
  }
}

// Returns the event's, if one is named, and otherwise the whole club's on `day`.
pub fn find(db: State, now: Moment, day: Date?, event_id: Text?) -> Scope? {
  if event_id is some(id) { of_event(db, now, id) } else { of_club(db, now, day) }
}

// People who have left the club aren't counted, even if they're on a chosen list.
pub fn Scope.people(self, accounts: [Member]) -> List<Member> {
  accounts.filter(it => not it.disabled and @going.has(it.id))
}

pub spec fn is_of_club(it: Scope, db: State, now: Moment, day: Date?) -> Bool {
  it.event is none
    and it.going is :whole
    and it.needs is :whole
    and status.looks_ahead(it.period, db.club.today(now), day)
}

// Whether a Scope has a saved event's name, dates and lists, and looks ahead to its last day.
pub spec fn is_of_event(it: Scope, db: State, now: Moment, id: Str) -> Bool {
  Event { name, day, until, going, needs } = db.events.row(id) else return false
  last_day = until else day
  it.event == Heading { id, name, first_day: day, last_day }
    and it.going == going
    and it.needs == needs
    and it.period.today == db.club.today(now)
    and it.period.day == last_day
}
