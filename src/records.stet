// A secretary reads what members have answered, and erases what a leaver had.
import calls
import csv
import error
import system
import time { Date }
import unicode
import server/backend { Now, Request, Staff, Tx, User }
import server/http
import server/members { Member }
import server/sheets
import ./account
import ./details { ListedDetail }
import ./entries { Entry, Record }
import ./events { Heading }
import ./scopes { Scope }
import ./state { State, database }
import ./status { Period }

pub data MemberRecord { name: Text, email: Text, has_left: Bool, record: Record }

const no_such_member = "There's no such member."

export query of_member(staff: Staff, request: Request, now: Now, id: Text) -> MemberRecord {
  member = database.members().get(id) else fail calls.not_found(no_such_member)
  database.read(request, db => MemberRecord {
    name: account.name_of(db, id),
    email: member.name,
    has_left: member.disabled,
    record: entries.record(db, User.of_staff(staff), id, :whole, status.period(db, now, none)),
  })
}

pub data Attendee { key id: Text, name: Text, email: Text, record: Record }

// What a secretary prints, to take along to an event.
pub data Sheet { event: Heading, made_on: Date, people: List<Attendee> }

export query event_sheet(staff: Staff, request: Request, now: Now, id: Text) -> Sheet {
  // The sheet is made from every account, for the event that was asked for.
  claim before sheet_for(_, _, given, at, event_id) {
    last members.Members.list(_, "", system.no_limit) returned everyone
      and given == everyone.items
      and at == now
      and event_id == id
  }

  accounts = database.members().list().items
  database.read(request, db => sheet_for(db, User.of_staff(staff), accounts, now, id))
}

fn sheet_for(db: State, viewer: User, accounts: [Member], now: Moment, id: Str) -> Sheet {
  spec saved = db.events.row(id)
  claim if succeeds {
    events.is_coming(db, now, id) and result.made_on == db.club.today(now)
  }

  // It lists everyone going who hasn't left, and nobody else.
  claim if succeeds and saved is some(event) {
    result.people.map(it => it.id)
      == accounts.filter(it => not it.disabled and event.going.has(it.id)).map(it => it.id)
  }

  // Each has the address that they sign in with.
  claim if succeeds {
    every person in result.people {
      any member in accounts { member.id == person.id and member.name == person.email }
    }
  }

  // Under each are their own answers to just the needed details.
  claim if succeeds and saved is some(event) {
    every person in result.people {
      entries.is_record_of(person.record, db, person.id, event.needs)
    }
  }

  // An answer goes unmarked just if it will be good on the last day.
  claim if succeeds and saved is some(event) {
    every person in result.people {
      every entry in person.record.entries {
        detail = ListedDetail { id: entry.snapshot.id, question: entry.snapshot.question }
        (entry.status.standing is :fresh)
          == status.is_good_on(db, person.id, detail, event.until else event.day)
      }
    }
  }

  scope = scopes.of_event(db, now, id) else fail calls.not_found(events.over_or_removed)
  people = scope.people(accounts).map(member => Attendee {
    id: member.id,
    name: account.name_of(db, member.id),
    email: member.name,
    record: entries.record(db, viewer, member.id, scope.needs, scope.period),
  })

  Sheet {
    event: scope.event else panic("it's an event's scope"),
    made_on: scope.period.today,
    people,
  }
}

export mutation erase(_: Staff, edit db: State, edit tx: Tx, id: Text) {
  claim succeeds == ((old tx).members.get(id)?.disabled == true)

  // All of the leaver's answers go, and nobody else's.
  claim every key: (Text, Text) {
    db.answers.row(key) == if succeeds and key.0 == id { none } else { (old db.answers).row(key) }
  }

  member = tx.members.get(id) else fail calls.not_found(no_such_member)
  if not member.disabled {
    fail calls.invalid("They're still a member, so their answers stay.")
  }

  keys = db.answers.all().under(id).keys()
  for done, key in keys {
    invariant every other: (Text, Text) {
      db.answers.row(other)
        == if keys[..done].has(other) { none } else { (old db.answers).row(other) }
    }

    // If they come back, no new answer may have a revision that one of their old screens has.
    answer = db.answers.get(key) else continue
    db.blank_revisions.put(id, max(db.blank_revision(id), answer.revision + 1))
    db.answers.remove(key)
  }
}

// Every current member's answers, each beside the day that it expires.
pub fn download(staff: Staff, request: Request) -> http.Response {
  (now, accounts) = (Clock.now(), database.members().list().items)
  database.read(request, db => as_download(db, staff, accounts, scopes.of_club(db, now, none)))
}

// The same, cut down to those going to an event and the details that it needs.
pub fn download_for_event(staff: Staff, request: Request, id: Text) -> http.Response {
  (now, accounts) = (Clock.now(), database.members().list().items)
  database.read(request, db => {
    as_download(db, staff, accounts, error.found(scopes.of_event(db, now, id)))
  })
}

fn as_download(db: State, staff: Staff, accounts: [Member], scope: Scope) -> http.Response {
  rows = spreadsheet(db, User.of_staff(staff), accounts, scope) catch _ {
    panic("a secretary may read every answer")
  }

  sheets.download("member-details-{scope.period.today}.csv", rows)
}

fn spreadsheet(db: State, viewer: User, accounts: [Member], scope: Scope) -> csv.Writer {
  var headings: List<Text> = ["Name", "Email"]
  var formats: List<csv.ColumnFormat> = [:words, :words]
  for detail in details.needed(db, scope.needs) {
    headings += ["{detail.question.label}", "{detail.question.label} expires"]
    formats += [:codes, :general]  // A spreadsheet mustn't take a phone number for a quantity.
  }

  var sheet = csv.Writer.for_people(',', formats)
  sheet.write_row(headings)
  for member in scope.people(accounts)
      .sorted_by(it => unicode.name_key(account.name_of(db, it.id))) {
    who: List<Text> = [account.name_of(db, member.id), member.name]
    record = entries.record(db, viewer, member.id, scope.needs, scope.period)
    sheet.write_row(who + record.entries.flat_map(cells))
  }

  sheet
}

fn cells(entry: Entry) -> List<Text> {
  (some(reply), some(expires_on)) =
    (entry.snapshot.reply, entry.status.expires_on) else return ["", ""]

  [reply.wording(), if entry.status.standing is :unfit { "no longer fits" } else { "{expires_on}" }]
}
