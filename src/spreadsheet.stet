// The CSV file of members' answers, which a secretary downloads for the club or for an event.
import csv
import error
import unicode
import server/backend { Request, Staff, User }
import server/http
import server/members { Member }
import server/sheets
import ./account
import ./details
import ./entries { Entry }
import ./scopes { Scope }
import ./state { State, database }

// Every current member's answers, each beside the day that it expires.
pub fn download(staff: Staff, request: Request) -> http.Response {
  (now, accounts) = (Clock.now(), database.members().list().items)
  database.read(request, db => as_download(db, staff, accounts, scopes.of_club(db, now, none)))
}

// The same, cut down to those going to an event and the details that it needs.
pub fn download_for_event(staff: Staff, request: Request, id: Text) -> http.Response {
  (now, accounts) = (Clock.now(), database.members().list().items)
  database.read(request, db => {
    as_download(db, staff, accounts, error.found(scopes.of_event(db, now, id)))
  })
}

fn as_download(db: State, staff: Staff, accounts: [Member], scope: Scope) -> http.Response {
  file = as_csv(db, User.of_staff(staff), accounts, scope) catch _ {
    panic("a secretary may read every answer")
  }

  sheets.download("member-details-{scope.period.today}.csv", file)
}

fn as_csv(db: State, viewer: User, accounts: [Member], scope: Scope) -> csv.Writer {
  var headings: List<Text> = ["Name", "Email"]
  var formats: List<csv.ColumnFormat> = [:words, :words]
  for detail in details.needed(db, scope.needs) {
    headings += ["{detail.question.label}", "{detail.question.label} expires"]
    formats += [:codes, :general]  // A spreadsheet mustn't take a phone number for a quantity.
  }

  var file = csv.Writer.for_people(',', formats)
  file.write_row(headings)
  for member in scope.people(accounts)
      .sorted_by(it => unicode.name_key(account.name_of(db, it.id))) {
    who: List<Text> = [account.name_of(db, member.id), member.name]
    record = entries.record(db, viewer, member.id, scope.needs, scope.period)
    file.write_row(who + record.entries.flat_map(cells))
  }

  file
}

fn cells(entry: Entry) -> List<Text> {
  (some(reply), some(expires_on)) =
    (entry.snapshot.reply, entry.status.expires_on) else return ["", ""]

  [reply.wording(), if entry.status.standing is :unfit { "no longer fits" } else { "{expires_on}" }]
}
