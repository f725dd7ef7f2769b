// These tests break each rule in `State.rules` on purpose. The mutations never do, so nothing else
// would notice if a rule were weakened or removed.

fn detail(label: questions.Label) -> Detail { Detail { question: Question { label }, position: 1 } }

// `day` is counted from today.
fn answer(owner: Str, text: replies.ReplyText, day: Int = 0, revision: Int = 1) -> Answer {
  confirmed_on = time.date(Moment.epoch()).plus_days(day) else panic("that's too far off")
  Answer { reply: Private(owner, Reply.given(text)), confirmed_on, revision }
}

fn erase_town(edit db: State, member_id: Str, revision: Int = 2) {
  db.answers.remove((member_id, "town"))
  db.blank_revisions.put(member_id, revision)
}

// Returns whether the rules let this person make this edit. Sam is the secretary, and Ann answered
// both of the club's questions last week. Cy's answers were erased, and his blanks have revision 3.
fn is_allowed(user_id: Str, make_edit: fn(edit State)) -> Bool {
  var before = State {}
  before.details.insert("phone", detail("Phone"))
  before.details.insert("town", detail("Town"))
  before.answers.insert(("ann", "phone"), answer("ann", "01482", day: -7))
  before.answers.insert(("ann", "town"), answer("ann", "Hull", day: -7))
  before.blank_revisions.insert("cy", 3)
  role = if user_id == "sam" { Role.secretary } else { Role.member }
  var after = copy before, tx = saved_state.fake_tx(user_id, Moment.epoch(), role.rank())
  make_edit(edit after)
  saved_state.run_rules(before, after, edit tx)
  tx.broken_rule is none
}

test "only a secretary can set someone else's name" {
  expect is_allowed(each("ann", "sam"), db => db.names.put("ann", "Ann"))
  expect not is_allowed("bo", db => db.names.put("ann", "Ann"))
}

test "only a secretary sets up the club" {
  who = each("ann", "sam")
  race = Event { name: "Race", day: time.date(Moment.epoch()) }
  expect is_allowed(who, db => db.events.put("race", race)) == (who == "sam")
  expect is_allowed(who, db => db.club.name = "Otters") == (who == "sam")
  expect is_allowed(who, db => db.details.put("diet", detail("Diet"))) == (who == "sam")
  expect is_allowed(who, db => db.details.put("phone", detail("Mobile"))) == (who == "sam")
}

test "only I save my answers, and only a secretary erases any" {
  who = each("ann", "bo", "sam")
  expect is_allowed(who, db => db.answers.put(("ann", "town"), answer("ann", "Hull")))
    == (who == "ann")
  expect is_allowed(who, db => erase_town(edit db, "ann")) == (who == "sam")
}

test "an answer is dated the day that it's saved" {
  misdated = answer("ann", "York", day: each(-7, -1, 1), revision: 2)
  expect not is_allowed("ann", db => db.answers.put(("ann", "town"), misdated))
}

test "saving one answer never touches another" {
  expect not is_allowed("ann", db => {
    db.answers.put(("ann", "town"), answer("ann", "Hull"))
    db.answers.put(("ann", "phone"), answer("ann", "01482"))
  })
}

test "each correction or erasure gets a higher revision" {
  revision = each(0, 1, 2)
  corrected = answer("ann", "York", revision: revision)
  expect is_allowed("ann", db => db.answers.put(("ann", "town"), corrected)) == (revision == 2)
  expect is_allowed("sam", db => erase_town(edit db, "ann", revision: revision)) == (revision == 2)
}

test "a first answer gets a higher revision than the blank had" {
  revision = each(1, 3, 4)
  first = answer("cy", "York", revision: revision)
  expect is_allowed("cy", db => db.answers.put(("cy", "town"), first)) == (revision == 4)
}

test "a blank's revision never goes back" {
  expect not is_allowed("sam", db => db.blank_revisions.put("cy", 2))
  expect not is_allowed("sam", db => db.blank_revisions.remove("cy"))
}

test "an answer is its member's, for a detail that's kept" {
  expect is_allowed("bo", db => db.answers.put(("bo", "town"), answer("bo", "York")))
  expect not is_allowed("bo", db => db.answers.put(("bo", "town"), answer("ann", "York")))
  expect not is_allowed("bo", db => db.answers.put(("bo", "diet"), answer("bo", "Vegan")))
}

test "a detail's answers are erased with it" {
  expect not is_allowed("sam", db => db.details.remove("town"))
}
