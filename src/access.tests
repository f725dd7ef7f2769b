import calls { Edit, Seen }
import server/access_test { Customer }
import server/scenarios { TestClient, anonymous }
import server/two_worlds
import ../share/freshness { date }
import ../share/questions { Question }
import ../share/replies { ReplyText }
import ./account { UserName }
import ./answers
import ./club { Settings }
import ./details { ListedDetail }
import ./events { ListedEvent, Plan }
import ./helpers {
  answer, entry_for, id_of, invited, jump_to, keep, people_named, plan_event, seen_by, signed_in,
}
import ./main { play }
import ./people
import ./reminders
import ./entries
import ./records

// This finds each export by itself. It fails if a member can see or change what's another's, or use
// what's only for secretaries.
test "each route keeps users apart" with scenarios {
  set_time_limit(5m)
  access_test.run(play_in_club, set_up_users, [:shared("/_calls/reset/*")])
}

// The test above lets a `:shared` route send anything. This one plays a scene twice, changing only
// a secret, and fails if any route then sends an outsider something different.
test "only a secretary can tell what a member's email address is" with scenarios {
  set_time_limit(5m)
  two_worlds.run(play, worlds => {
    (admin, (bo, _)) = (signed_in("admin"), invited("bo"))
    _ = worlds.secretly_either(
      owner: admin,
      outsiders: [bo, anonymous()],
      () => admin.post_call(Server.people.invite("Ann", "ann@example.com", :member)),
      () => admin.post_call(Server.people.invite("Ann", "amy@example.com", :member)),
    )

    for outsider in [bo, anonymous()] {
      _ = outsider.post_call(Server.people.invite_list("Ann, ann@example.com"))
    }
  })
}

test "another member can't tell what I've answered, or whether I have" with scenarios {
  set_time_limit(5m)
  two_worlds.run(play, worlds => {
    keep("Town", 6)
    ((ann, _), (bo, _)) = (invited("ann"), invited("bo"))
    answer(bo, "Town", "York")
    plan_event("Regatta", "2027-09-03")
    blank = Seen.of(entry_for(ann, "Town").snapshot)
    _ = worlds.secretly(
      owner: ann,
      outsiders: [bo, anonymous()],
      () => ann.post_call(Server.answers.correct(blank, :given("Hull"))),
    )

    jump_to("2027-03-09")  // By now an early check would cover the regatta, so one is offered.
  })
}

test "another member can't tell when I last confirmed an answer" with scenarios {
  set_time_limit(5m)
  two_worlds.run(play, worlds => {
    keep("Town", 6)
    ((ann, _), (bo, _)) = (invited("ann"), invited("bo"))
    answer(ann, "Town", "Hull")
    answer(bo, "Town", "York")
    plan_event("Regatta", "2027-09-03")
    jump_to("2027-03-09")
    seen = Seen.of(entry_for(ann, "Town").snapshot)
    _ = worlds.secretly(
      owner: ann,
      outsiders: [bo, anonymous()],
      () => ann.post_call(Server.answers.confirm(seen)),
    )

    // Ann is only reminded if she hasn't confirmed.
    _ = signed_in("admin").post_call(Server.reminders.send(date("2027-09-03")))
  })
}

test "a member can't tell that there's an event which they aren't going to" with scenarios {
  set_time_limit(5m)
  two_worlds.run(play, worlds => {
    bo = club_of_two()
    (admin, camp) = (signed_in("admin"), camp_for(["ann"]))

    // It's added in both worlds, since making its id moves the simulation's random numbers on.
    listed = ListedEvent { id: admin.send(Server.events.add(camp)), plan: camp }
    _ = worlds.secretly(
      owner: admin,
      outsiders: [bo, anonymous()],
      () => admin.post_call(Server.events.remove(Seen.of(listed))),
    )

    pry(bo)
  })
}

test "a member can't tell who else is going" with scenarios {
  set_time_limit(5m)
  two_worlds.run(play, worlds => {
    bo = club_of_two()
    (admin, alone, together) = (signed_in("admin"), camp_for(["bo"]), camp_for(["ann", "bo"]))
    id = admin.send(Server.events.add(alone))
    _ = worlds.secretly(
      owner: admin,
      outsiders: [bo, anonymous()],
      () => admin.post_call(Server.events.update(id, Edit.of(alone, together))),
    )

    _ = admin.post_call(Server.reminders.send(none, event_id: id))
    pry(bo)
  })
}

// Returns Bo. He and Ann would each be offered an early check for a camp.
fn club_of_two() -> TestClient {
  keep("Town", 6)
  ((ann, _), (bo, _)) = (invited("ann"), invited("bo"))
  answer(ann, "Town", "Hull")
  answer(bo, "Town", "York")
  jump_to("2027-03-09")
  bo
}

// The two tests above can't make up these calls by themselves.
fn pry(outsider: TestClient) {
  admin = signed_in("admin")
  ann = seen_by(admin, id_of(admin, "ann"))
  _ = outsider.post_call(Server.account.rename(Edit<UserName>.of("bo", "ann")))
  _ = outsider.post_call(Server.people.invite_list("Ann, ann@example.com"))
  _ = outsider.post_call(Server.people.invite_again(ann))
  _ = outsider.post_call(Server.people.withdraw(ann))
  _ = outsider.post_call(Server.people.set_role(ann, :secretary))
  _ = outsider.post_call(Server.people.set_disabled(ann, true))
  _ = outsider.post_call(Server.records.erase(ann.value.id))
}

fn camp_for(names: [Str]) -> Plan {
  Plan {
    name: "Camp",
    day: date("2027-09-03"),
    until: date("2027-09-04"),
    going: people_named(names),
  }
}

// List what a lower role may use after `except`, so that a route that's added later is refused too.
const only_for_admins = """
  /_calls/people/* except /_calls/people/list /_calls/people/invite /_calls/people/withdraw
  /_calls/people/invite_again /_calls/people/invite_list /_calls/people/set_disabled
  """

fn play_in_club(scene: fn()) {
  play(() => {
    town = Question { label: "Town", shelf_life: 6, allows_nothing: true }
    _ = signed_in("admin").send(Server.details.add(town)) catch _ {
      panic("a new club can keep a detail")
    }

    scene()
  })
}

// This is called for each of two users, on one server. If the test can't make an export work, it
// prints a line to add here, and a release waits for that.
fn set_up_users(name: Str) -> Customer {
  (user, signed_out, admin) = (invited(name).0, invited("old-{name}").0, signed_in("admin"))
  expect signed_out.post("/_calls/sign_out", "").status() == 204
  ((clerk, _), (leaver, leaver_id)) =
    (invited("clerk-{name}", :secretary), invited("left-{name}", :secretary))
  user.send(Server.answers.correct(Seen.of(entry_for(user, "Town").snapshot), :nothing))
  answer(user, "Town", ReplyText.of("{name} town") else panic("that's short enough"))
  answer(leaver, "Town", "York")
  _ = clerk.send(Server.people.invite_list("New, new-{name}@example.com"))
  dismissal = admin.new_call(Server.people.set_disabled(seen_by(admin, leaver_id), true))
  camp = clerk.send(Server.events.add(camp_for([name])))
  expect user.send(Server.entries.mine_for_event(camp)) is not none
  make_rare_calls(clerk)
  Customer {
    people: [user],
    staff: [copy admin, copy clerk],  // They may see every user's data.
    staff_only: [
      "/_calls/club/*",
      "/_calls/details/*",
      "/_calls/events/* except /_calls/events/my_early_checks",
      "/_calls/outlook/*",
      "/_calls/people/*",
      "/_calls/records/*",
      "/_calls/reminders/*",
      "/member-details.csv",
      "/events/:id/member-details.csv",
    ],
    refused: [(signed_out, "/_calls/account/me"), (clerk, only_for_admins)],
    leavers: [(leaver, dismissal)],
  }
}

// The test can't make up a valid date, time zone or list of options, so it copies these.
fn make_rare_calls(clerk: TestClient) {
  regatta = Plan { name: "Regatta", day: date("2027-09-03"), until: date("2027-09-04") }
  _ = clerk.send(Server.events.add(regatta))
  settings = clerk.send(Server.club.settings())
  in_london = Settings { ..settings, time_zone: "Europe/London" }
  _ = clerk.send(Server.club.update(Edit.of(settings, in_london)))
  _ = clerk.send(Server.club.update(Edit.of(in_london, settings)))

  boat = Question { label: "Boat", format: :choice("Canoe\nKayak") }
  optional = Question { ..boat, allows_nothing: true }
  id = clerk.send(Server.details.add(boat))
  _ = clerk.send(Server.details.update(id, Edit.of(boat, optional)))

  // Details are the whole club's, so the other user would see one that was left here.
  clerk.send(Server.details.remove(Seen.of(ListedDetail { id, question: optional })))
}
