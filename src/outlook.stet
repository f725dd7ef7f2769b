// The secretary's view of whose details will be stale by some day.
import time { Date }
import server/backend { Now, Request, Staff }
import server/members { Member }
import ./account
import ./details { ListedDetail }
import ./reminders
import ./state { State, database }
import ./status { Period, Status }

pub data MemberOutlook {
  key id: Text,
  name: Text,
  is_invited: Bool,
  stale: List<Status>,
  reminded_on: Date?,
  may_remind: Bool,
}

pub data Outlook { period: Period, details: List<ListedDetail>, members: List<MemberOutlook> }

export query on_day(_: Staff, request: Request, now: Now, day: Date?) -> Outlook {
  accounts = database.members().list().items
  database.read(request, db => outlook(db, accounts, status.period(db, now, day)))
}

// People who have left the club aren't counted.
fn outlook(db: State, accounts: [Member], period: Period) -> Outlook {
  kept = details.in_order(db)
  listed = accounts.filter(it => not it.disabled).map(member => {
    stale = status.stale(db, member.id, kept, period)
    MemberOutlook {
      id: member.id,
      name: account.name_of(db, member.id),
      is_invited: member.invited,
      reminded_on: db.reminded_on.get(member.id),
      may_remind: reminders.may_remind(db, member, stale, period.today),
      stale,
    }
  })

  Outlook { period, details: kept, members: listed }
}
