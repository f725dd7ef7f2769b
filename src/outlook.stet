// The secretary's view of whose details will be stale by some day.
import time { Date }
import server/backend { Now, Request, Staff }
import server/members { Member }
import ./account
import ./details { ListedDetail }
import ./state { State, database }
import ./status { Period, Status }

pub data MemberOutlook { key id: Text, name: Text, is_invited: Bool, stale: List<Status> }

pub data Outlook { period: Period, details: List<ListedDetail>, members: List<MemberOutlook> }

export query on_day(_: Staff, request: Request, now: Now, day: Date?) -> Outlook {
  accounts = database.members().list().items
  database.read(request, db => outlook(db, accounts, status.period(db, now, day)))
}

// People who have left the club aren't counted.
fn outlook(db: State, accounts: [Member], period: Period) -> Outlook {
  kept = details.in_order(db)
  listed = accounts.filter(it => not it.disabled).map(member => MemberOutlook {
    id: member.id,
    name: account.name_of(db, member.id),
    is_invited: member.invited,
    stale: status.stale(db, member.id, kept, period),
  })

  Outlook { period, details: kept, members: listed }
}
