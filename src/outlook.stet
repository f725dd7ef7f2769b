// The secretary's view of whose details will be stale by some day, or for an event.
import system
import time { Date }
import server/backend { Now, Request, Staff }
import server/members { Member }
import ./account
import ./details { ListedDetail }
import ./events { Heading }
import ./reminders
import ./scopes { Scope }
import ./state { State, database }
import ./status { Period, Status }

pub data MemberOutlook {
  key id: Text,
  name: Text,
  is_invited: Bool,
  stale: List<Status>,
  reminded_on: Date?,
  may_remind: Bool,
}

pub data Outlook {
  event: Heading?,
  period: Period,
  details: List<ListedDetail>,
  members: List<MemberOutlook>,
}

// This is about the event if that's still coming, and otherwise about the whole club on `day`.
export query on_day(
  _: Staff,
  request: Request,
  now: Now,
  day: Date?,
  event_id: Text? = none,
) -> Outlook {
  // The report is made from every account, for the event or the day that was asked for.
  claim before outlook(db, given, scope) {
    last members.Members.list(_, "", system.no_limit) returned everyone
      and given == everyone.items
      and if event_id is some(id) and events.is_coming(db, now, id) {
        scopes.is_of_event(scope, db, now, id)
      } else {
        scopes.is_of_club(scope, db, now, day)
      }
  }

  accounts = database.members().list().items
  database.read(request, db => {
    outlook(db, accounts, scopes.find(db, now, day, event_id) else scopes.of_club(db, now, day))
  })
}

fn outlook(db: State, accounts: [Member], scope: Scope) -> Outlook {
  claim result.period == scope.period and result.event == scope.event
  claim result.details == details.needed(db, scope.needs)

  // It lists everyone going who hasn't left, whatever their role and whether or not they've joined.
  claim result.members.map(it => it.id)
    == accounts.filter(it => not it.disabled and scope.going.has(it.id)).map(it => it.id)

  // Beside each are just the needed details that will be blank, unfit or expired on the day.
  claim every member in result.members { is_stale_list(member.stale, db, member.id, scope) }

  kept = details.needed(db, scope.needs)
  listed = scope.people(accounts).map(member => {
    stale = status.stale(db, member.id, kept, scope.period)
    MemberOutlook {
      id: member.id,
      name: account.name_of(db, member.id),
      is_invited: member.invited,
      reminded_on: db.last_reminded(member.id, scope.event?.id),
      may_remind: reminders.may_remind(db, member, stale, scope),
      stale,
    }
  })

  Outlook { event: scope.event, period: scope.period, details: kept, members: listed }
}

spec fn is_stale_list(stale: [Status], db: State, member_id: Str, scope: Scope) -> Bool {
  every id: Text {
    is_stale = db.details.row(id) is some(detail)
      and scope.needs.has(id)
      and not status.is_good_on(
        db,
        member_id,
        ListedDetail { id, question: detail.question },
        scope.period.day,
      )
    is_stale == any it in stale { it.detail_id == id }
  }
}
