// These tests break each rule in `State.rules` on purpose. The mutations never do, so nothing else
// would notice if a rule were weakened or removed.

fn detail(label: questions.Label) -> Detail { Detail { question: Question { label }, position: 1 } }

// Returns whether the rules let this person make this edit. Sam is the secretary.
fn is_allowed(user_id: Str, make_edit: fn(edit State)) -> Bool {
  var before = State {}
  before.details.insert("phone", detail("Phone"))
  role = if user_id == "sam" { Role.secretary } else { Role.member }
  var after = copy before, tx = saved_state.fake_tx(user_id, Moment.epoch(), role.rank())
  make_edit(edit after)
  saved_state.run_rules(before, after, edit tx)
  tx.broken_rule is none
}

test "only a secretary can set someone else's name" {
  expect is_allowed(each("ann", "sam"), db => db.names.put("ann", "Ann"))
  expect not is_allowed("bo", db => db.names.put("ann", "Ann"))
}

test "only a secretary sets up the club" {
  who = each("ann", "sam")
  expect is_allowed(who, db => db.club.name = "Otters") == (who == "sam")
  expect is_allowed(who, db => db.details.put("diet", detail("Diet"))) == (who == "sam")
  expect is_allowed(who, db => db.details.put("phone", detail("Mobile"))) == (who == "sam")
}
