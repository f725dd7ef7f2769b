// The sheet that a secretary prints, to take along to an event.
part of records

import system
import time { Date }
import server/members { Member }
import ./details { ListedDetail }
import ./events { Heading }
import ./scopes

pub data Attendee { key id: Text, name: Text, email: Text, record: Record }

pub data Sheet { event: Heading, made_on: Date, people: List<Attendee> }

export query event_sheet(staff: Staff, request: Request, now: Now, id: Text) -> Sheet {
  // The sheet is made from every account, for the event that was asked for.
  claim before sheet_for(_, _, given, at, event_id) {
    last members.Members.list(_, "", system.no_limit) returned everyone
      and given == everyone.items
      and at == now
      and event_id == id
  }

  accounts = database.members().list().items
  database.read(request, db => sheet_for(db, User.of_staff(staff), accounts, now, id))
}

fn sheet_for(db: State, viewer: User, accounts: [Member], now: Moment, id: Str) -> Sheet {
  spec saved = db.events.row(id)
  claim if succeeds {
    events.is_coming(db, now, id) and result.made_on == db.club.today(now)
  }

  // It lists everyone going who hasn't left, and nobody else.
  claim if succeeds and saved is some(event) {
    result.people.map(it => it.id)
      == accounts.filter(it => not it.disabled and event.going.has(it.id)).map(it => it.id)
  }

  // Each has the address that they sign in with.
  claim if succeeds {
    every person in result.people {
      any member in accounts { member.id == person.id and member.name == person.email }
    }
  }

  // Under each are their own answers to just the needed details.
  claim if succeeds and saved is some(event) {
    every person in result.people {
      entries.is_record_of(person.record, db, person.id, event.needs)
    }
  }

  // An answer goes unmarked just if it will be good on the last day.
  claim if succeeds and saved is some(event) {
    every person in result.people {
      every entry in person.record.entries {
        detail = ListedDetail { id: entry.snapshot.id, question: entry.snapshot.question }
        (entry.status.standing is :fresh)
          == status.is_good_on(db, person.id, detail, event.until else event.day)
      }
    }
  }

  scope = scopes.of_event(db, now, id) else fail calls.not_found(events.over_or_removed)
  people = scope.people(accounts).map(member => Attendee {
    id: member.id,
    name: account.name_of(db, member.id),
    email: member.name,
    record: entries.record(db, viewer, member.id, scope.needs, scope.period),
  })

  Sheet {
    event: scope.event else panic("it's an event's scope"),
    made_on: scope.period.today,
    people,
  }
}
