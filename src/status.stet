// How members' answers stand on some day. This goes by their dates and by whether they fit their
// questions, and never sees what they say.
import time { Date }
import ../share/freshness { Standing, expiry, lasts }
import ../share/questions { ShelfLife }
import ./access
import ./details { ListedDetail }
import ./state { State }

// A look ahead, from today to a day that hasn't passed.
pub data Period { today: Date, day: Date } where today <= day

// The club keeps no history, so a day that has passed is taken as today, and so is none.
pub fn period(db: State, now: Moment, day: Date?) -> Period {
  claim looks_ahead(result, db.club.today(now), day)

  today = db.club.today(now)
  Period { today, day: if day is some(chosen) and chosen > today { chosen } else { today } }
}

// What's known of a member's answer before any day is chosen. Finding whether it fits means reading
// it, so code that asks about many days, as `events.early_checks` does, gets this once.
pub type Age {
  pub readonly detail_id: Text,
  confirmed_on: Date?,
  is_unfit: Bool,
  shelf_life: ShelfLife,
}

fn age_of(db: State, member_id: Str, detail: ListedDetail) -> Age {
  answer = db.answers.get((member_id, detail.id))
  Age {
    detail_id: detail.id,
    confirmed_on: answer?.confirmed_on,
    is_unfit: answer is some(saved) and not access.fits(detail.question, saved),
    shelf_life: detail.question.shelf_life,
  }
}

pub fn ages(db: State, member_id: Str, kept: [ListedDetail]) -> List<Age> {
  kept.map(detail => age_of(db, member_id, detail))
}

// Whether the member's form for `day` asks about it. Every form, reminder and early check goes by
// this. An answer that no longer fits is always due, as a blank is.
pub fn Age.is_due(self, today: Date, day: Date) -> Bool {
  @is_unfit or freshness.is_due(@confirmed_on, @shelf_life, today, day)
}

// The dates are none for a blank. `is_due` is whether the member's form for that day asks about it.
pub data Status {
  key detail_id: Text,
  label: Text,
  confirmed_on: Date?,
  expires_on: Date?,
  standing: Standing,
  is_due: Bool,
}

pub fn of_detail(db: State, member_id: Str, detail: ListedDetail, period: Period) -> Status {
  claim describes(result, db, member_id, detail, period)

  // The ordinary form never leaves out a stale detail, or asks about a good one.
  claim if period.day == period.today {
    result.is_due != is_good_on(db, member_id, detail, period.today)
  }

  age = age_of(db, member_id, detail)
  is_due = age.is_due(period.today, period.day)
  Age { detail_id, confirmed_on, is_unfit, shelf_life } = take age
  expires_on = confirmed_on.map(on => expiry(on, shelf_life))
  standing: Standing = if is_unfit {
    :unfit
  } else {
    freshness.standing(expires_on, period.today, period.day)
  }

  Status { detail_id, label: detail.question.label, confirmed_on, expires_on, standing, is_due }
}

// This is a step of its own so that privacy.stet's proofs can compare it in two clubs.
pub fn of_details(db: State, member_id: Str, kept: [ListedDetail], period: Period) -> List<Status> {
  kept.map(detail => of_detail(db, member_id, detail, period))
}

// Returns those of a member's details that will be blank, unfit or expired on the day.
pub fn stale(db: State, member_id: Str, kept: [ListedDetail], period: Period) -> List<Status> {
  // None is missed, and none is there that would still be good.
  claim every detail in kept {
    is_good_on(db, member_id, detail, period.day) or any it in result { it.detail_id == detail.id }
  }

  claim every it in result {
    any detail in kept {
      detail.id == it.detail_id and not is_good_on(db, member_id, detail, period.day)
    }
  }

  of_details(db, member_id, kept, period).filter(it => it.standing is not :fresh)
}

// An answer that fits its question is good until one shelf life after its own last confirmation.
pub spec fn is_good_on(db: State, member_id: Str, detail: ListedDetail, day: Date) -> Bool {
  db.answers.row((member_id, detail.id)) is some(answer)
    and access.fits(detail.question, answer)
    and lasts(answer.confirmed_on, detail.question.shelf_life, day)
}

// A form holds what's blank, unfit or expired. Before an event it adds what would expire by then,
// unless an answer given today would too.
pub spec fn is_on_form(db: State, member_id: Str, detail: ListedDetail, period: Period) -> Bool {
  would_last = lasts(period.today, detail.question.shelf_life, period.day)
  not is_good_on(db, member_id, detail, period.today)
    or (not is_good_on(db, member_id, detail, period.day) and would_last)
}

// Whether a Status has the dates of this member's answer, how it stands and whether it's on their
// form.
pub spec fn describes(
  it: Status,
  db: State,
  member_id: Str,
  detail: ListedDetail,
  period: Period,
) -> Bool {
  answer = db.answers.row((member_id, detail.id))
  confirmed_on = answer?.confirmed_on
  it.detail_id == detail.id
    and it.label == detail.question.label
    and it.confirmed_on == confirmed_on
    and it.expires_on == confirmed_on.map(on => expiry(on, detail.question.shelf_life))
    and (it.standing is :blank) == (confirmed_on is none)
    and (it.standing is :unfit)
      == (answer is some(saved) and not access.fits(detail.question, saved))
    and (it.standing is :expiring | :fresh) == is_good_on(db, member_id, detail, period.today)
    and (it.standing is :fresh) == is_good_on(db, member_id, detail, period.day)
    and it.is_due == is_on_form(db, member_id, detail, period)
}

// Whether a Period runs from today to the day that was asked for, or to today if that has passed.
pub spec fn looks_ahead(it: Period, today: Date, asked_for: Date?) -> Bool {
  day = asked_for else today
  it.today == today and it.day == if day < today { today } else { day }
}
