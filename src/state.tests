// These tests break each rule in `State.rules` on purpose. The mutations never do, so nothing else
// would notice if a rule were weakened or removed.

fn detail(label: questions.Label) -> Detail { Detail { question: Question { label }, position: 1 } }

// `day` is counted from today.
fn answer_row(owner: Str, text: replies.ReplyText, day: Int = 0, revision: Int = 1) -> Answer {
  confirmed_on = time.date(Moment.epoch()).plus_days(day) else panic("that's too far off")
  Answer { reply: Private(owner, Reply.given(text)), confirmed_on, revision }
}

// Sam is the secretary.
fn change_by(user_id: Str) -> saved_state.Tx {
  role = if user_id == "sam" { Role.secretary } else { Role.member }
  saved_state.fake_tx(user_id, Moment.epoch(), role.rank())
}

fn passes_rules(before: State, edit tx: saved_state.Tx, make_edit: fn(edit State)) -> Bool {
  var after = copy before
  make_edit(edit after)
  saved_state.run_rules(before, after, edit tx)
  tx.broken_rule is none
}

// Returns whether the rules let this person make this edit. Ann answered both of the club's
// questions last week. Cy's answers were erased, and his blanks have revision 3.
fn is_allowed(user_id: Str, make_edit: fn(edit State)) -> Bool {
  var before = State {}
  before.details.insert("phone", detail("Phone"))
  before.details.insert("town", detail("Town"))
  before.answers.insert(("ann", "phone"), answer_row("ann", "01482", day: -7))
  before.answers.insert(("ann", "town"), answer_row("ann", "Hull", day: -7))
  before.blank_revisions.insert("cy", 3)
  var tx = change_by(user_id)
  passes_rules(before, edit tx, make_edit)
}

// Returns the new account's id.
fn add_account(edit tx: saved_state.Tx, name: Str = "di") -> Text {
  members.add_account(edit tx, "{name}@example.com", members.no_password(), database).id
}

// The same, for someone who is invited to a role.
fn invite(edit tx: saved_state.Tx, name: Str, role: Role) -> Text {
  id = add_account(edit tx, name: name)
  members.set_role(edit tx, id, role.rank(), members.allowed_by_app(), database)
  id
}

// A change by someone who has an account, and the club that it starts from.
fn change_with_role(role: Role) -> (saved_state.Tx, State) {
  var tx = saved_state.fake_tx("", Moment.epoch(), role.rank()), before = State {}
  id = if role is :admin { invite(edit tx, "zed", role) } else { add_account(edit tx, name: "sam") }
  saved_state.act_as(edit tx, id)
  before.role_givers.put(id, id)
  (tx, before)
}

// Returns whether the rules let this person erase Di's answer, and give her blanks this revision.
fn may_erase(user_id: Str, has_left: Bool = true, revision: Int = 2) -> Bool {
  var before = State {}, tx = change_by(user_id)
  di = add_account(edit tx)
  if user_id == "di" { saved_state.act_as(edit tx, di) }
  if has_left {
    members.disable(edit tx, di, members.allowed_by_app(), database)
  }

  before.details.insert("town", detail("Town"))
  before.answers.insert((di, "town"), answer_row(di, "Hull"))
  passes_rules(before, edit tx, db => {
    db.answers.remove((di, "town"))
    db.blank_revisions.put(di, revision)
  })
}

test "only a secretary can set someone else's name" {
  expect is_allowed(each("ann", "sam"), db => db.names.put("ann", "Ann"))
  expect not is_allowed("bo", db => db.names.put("ann", "Ann"))
}

test "only an admin gives out roles" {
  (giver, given) = (each(Role.secretary, Role.admin), each(Role.member, Role.secretary, Role.admin))
  var (tx, before) = change_with_role(giver)
  (me, di) = (copy tx.user_id, invite(edit tx, "di", given))
  is_saved = passes_rules(before, edit tx, db => db.role_givers.put(di, me))
  expect is_saved == (giver is :admin or given is :member)
  expect is_saved or tx.broken_rule?.text() == "only an admin gives out roles"
}

test "an invitation's role is in its giver's name" {
  var (tx, before) = change_with_role(:admin)
  (me, ann) = (copy tx.user_id, invite(edit tx, "ann", :admin))
  before.role_givers.put(ann, me)
  di = invite(edit tx, "di", :secretary)
  named = each("me", "ann", "nobody")
  is_saved = passes_rules(before, edit tx, db => {
    if named != "nobody" {
      db.role_givers.put(di, if named == "me" { me } else { ann })
    }
  })

  expect is_saved == (named == "me")
}

test "an invitation's role lasts only while its giver is an admin" {
  var (tx, before) = change_with_role(:admin)
  (me, di) = (copy tx.user_id, invite(edit tx, "di", each(Role.secretary, Role.admin)))
  before.role_givers.put(di, me)
  if each("left", "demoted") == "left" {
    members.disable(edit tx, me, members.allowed_by_app(), database)
  } else {
    members.set_role(edit tx, me, Role.secretary.rank(), members.allowed_by_app(), database)
  }

  expect not passes_rules(before, edit tx, _ => {})
  expect tx.broken_rule?.text() == "an invitation's role lasts only while its giver is an admin"
}

test "no mailbox gets a second account, though two that it already has may stay" {
  var (tx, before) = change_with_role(:secretary)
  ids = ["zoë@müller.example", "Zoë@xn--mller-kva.example", "zoe@müller.example"].map(address => {
    copy members.add_account(edit tx, address, members.no_password(), database).id
  })

  new = each(0, 1, 2)
  for at, id in ids {
    if at != new { before.names.put(id, "Zoë") }
  }

  is_saved = passes_rules(before, edit tx, db => db.names.put(ids[new], "Zoë"))
  expect is_saved == (new == 2)
  expect is_saved or tx.broken_rule?.text().contains("under another spelling") == true
}

test "only a secretary sets up the club" {
  who = each("ann", "sam")
  race = Event { name: "Race", day: time.date(Moment.epoch()) }
  expect is_allowed(who, db => db.events.put("race", race)) == (who == "sam")
  expect is_allowed(who, db => db.club.name = "Otters") == (who == "sam")
  expect is_allowed(who, db => db.details.put("diet", detail("Diet"))) == (who == "sam")
  expect is_allowed(who, db => db.details.put("phone", detail("Mobile"))) == (who == "sam")
}

test "only I save my answers, and only a secretary erases any" {
  who = each("ann", "bo", "sam")
  expect is_allowed(who, db => db.answers.put(("ann", "town"), answer_row("ann", "Hull")))
    == (who == "ann")
  expect may_erase(who) == (who == "sam")
  expect not may_erase("di")
}

test "only a leaver's or a removed detail's answers go" {
  expect may_erase("sam", has_left: true) and not may_erase("sam", has_left: false)
  who = each("ann", "bo", "sam")
  expect not is_allowed(who, db => db.answers.remove(("ann", "town")))

  // Removing one detail is no excuse for erasing another's answer.
  erases_phone = each(false, true)
  is_saved = is_allowed(who, db => {
    db.details.remove("town")
    db.answers.remove(("ann", "town"))
    if erases_phone {
      db.answers.remove(("ann", "phone"))
      db.blank_revisions.put("ann", 2)
    }
  })

  expect is_saved == (who == "sam" and not erases_phone)
}

test "an answer is dated the day that it's saved" {
  misdated = answer_row("ann", "York", day: each(-7, -1, 1), revision: 2)
  expect not is_allowed("ann", db => db.answers.put(("ann", "town"), misdated))
}

test "saving one answer never touches another" {
  expect not is_allowed("ann", db => {
    db.answers.put(("ann", "town"), answer_row("ann", "Hull"))
    db.answers.put(("ann", "phone"), answer_row("ann", "01482"))
  })
}

test "editing a question never changes its answers" {
  (edits_question, saves_answer) = (each(false, true), each(false, true))
  is_saved = is_allowed("sam", db => {
    if edits_question { db.details.put("town", detail("City")) }
    if saves_answer { db.answers.put(("sam", "town"), answer_row("sam", "York")) }
  })

  expect is_saved != (edits_question and saves_answer)
}

test "planning an event never changes an answer" {
  (plans_event, saves_answer) = (each(false, true), each(false, true))
  is_saved = is_allowed("sam", db => {
    if plans_event {
      db.events.put("race", Event { name: "Race", day: time.date(Moment.epoch()) })
    }

    if saves_answer { db.answers.put(("sam", "town"), answer_row("sam", "York")) }
  })

  expect is_saved != (plans_event and saves_answer)
}

test "each correction or erasure gets a higher revision" {
  revision = each(0, 1, 2)
  corrected = answer_row("ann", "York", revision: revision)
  expect is_allowed("ann", db => db.answers.put(("ann", "town"), corrected)) == (revision == 2)
  expect may_erase("sam", revision: revision) == (revision == 2)
}

test "a first answer gets a higher revision than the blank had" {
  revision = each(1, 3, 4)
  first = answer_row("cy", "York", revision: revision)
  expect is_allowed("cy", db => db.answers.put(("cy", "town"), first)) == (revision == 4)
}

test "a blank's revision never goes back" {
  expect not is_allowed("sam", db => db.blank_revisions.put("cy", 2))
  expect not is_allowed("sam", db => db.blank_revisions.remove("cy"))
}

test "an answer is its member's, for a detail that's kept" {
  expect is_allowed("bo", db => db.answers.put(("bo", "town"), answer_row("bo", "York")))
  expect not is_allowed("bo", db => db.answers.put(("bo", "town"), answer_row("ann", "York")))
  expect not is_allowed("bo", db => db.answers.put(("bo", "diet"), answer_row("bo", "Vegan")))
}

test "a detail's answers are erased with it" {
  expect not is_allowed("sam", db => db.details.remove("town"))
}

test "only a secretary or the automatic job reminds anyone" {
  (who, is_automatic) = (each("", "ann", "sam"), each(false, true))
  before = State { club: Club { reminds_automatically: is_automatic } }
  var tx = change_by(who)
  is_saved =
    passes_rules(before, edit tx, db => db.reminded_on.put("bo", time.date(Moment.epoch())))
  expect is_saved == (who == "sam" or (who == "" and is_automatic))
}

test "only a secretary reminds anyone of an event" {
  (who, today) = (each("", "ann", "sam"), time.date(Moment.epoch()))
  before = State { club: Club { reminds_automatically: true } }
  var tx = change_by(who)
  is_saved = passes_rules(before, edit tx, db => db.event_reminded_on.put(("camp", "ann"), today))
  expect is_saved == (who == "sam")
}
