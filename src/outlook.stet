// The secretary's view of whose details will be stale by some day.
import system
import time { Date }
import server/backend { Now, Request, Staff }
import server/members { Member }
import ./account
import ./details { ListedDetail }
import ./reminders
import ./state { State, database }
import ./status { Period, Status }

pub data MemberOutlook {
  key id: Text,
  name: Text,
  is_invited: Bool,
  stale: List<Status>,
  reminded_on: Date?,
  may_remind: Bool,
}

pub data Outlook { period: Period, details: List<ListedDetail>, members: List<MemberOutlook> }

export query on_day(_: Staff, request: Request, now: Now, day: Date?) -> Outlook {
  // The report is made from every account, for the day that was asked for.
  claim before outlook(db, given, period) {
    last members.Members.list(_, "", system.no_limit) returned everyone
      and given == everyone.items
      and status.looks_ahead(period, db.club.today(now), day)
  }

  accounts = database.members().list().items
  database.read(request, db => outlook(db, accounts, status.period(db, now, day)))
}

// People who have left the club aren't counted.
fn outlook(db: State, accounts: [Member], period: Period) -> Outlook {
  claim result.period == period

  // It lists everyone who hasn't left, whatever their role and whether or not they've joined.
  claim result.members.map(it => it.id) == accounts.filter(it => not it.disabled).map(it => it.id)

  // Beside each are just the club's details that will be blank, unfit or expired on the day.
  claim every member in result.members { is_stale_list(member.stale, db, member.id, period.day) }

  kept = details.in_order(db)
  listed = accounts.filter(it => not it.disabled).map(member => {
    stale = status.stale(db, member.id, kept, period)
    MemberOutlook {
      id: member.id,
      name: account.name_of(db, member.id),
      is_invited: member.invited,
      reminded_on: db.reminded_on.get(member.id),
      may_remind: reminders.may_remind(db, member, stale, period.today),
      stale,
    }
  })

  Outlook { period, details: kept, members: listed }
}

spec fn is_stale_list(stale: [Status], db: State, member_id: Str, day: Date) -> Bool {
  every id: Text {
    is_stale = db.details.row(id) is some(detail)
      and not status.is_good_on(db, member_id, ListedDetail { id, question: detail.question }, day)
    is_stale == any it in stale { it.detail_id == id }
  }
}
