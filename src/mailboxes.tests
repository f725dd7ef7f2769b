// No mailbox gets a second account through another spelling of its domain.
import tasks
import server/members
import server/saved_state
import server/scenarios { TestClient, anonymous, as_user, checkpoint, start }
import ./account
import ./helpers { follow_link, signed_in }
import ./main { play, scene_settings }
import ./state { database }
import ./people
import ./reset

with scenarios

fn sign_in(address: Str, password: Str = "a-password") -> TestClient? {
  reply = anonymous().post_call(Server.account.sign_in(address, password))
  if reply.status() == 200 { as_user("zoe").with_login(reply) } else { none }
}

test "the first admin is found by either spelling of her domain, and isn't invited again" {
  scenarios.run(main.main, settings: scene_settings("zoe@müller.example"), () => {
    expect sign_in("zoe@müller.example") is not none
    expect sign_in("zoe@xn--mller-kva.example") is not none

    since = checkpoint()
    anonymous().send(Server.reset.send_link("zoe@xn--mller-kva.example"))
    follow_link(since, password: "another-password")
    zoe = sign_in("zoe@müller.example", password: "another-password") else panic("it was just set")
    expect zoe.send(Server.people.invite_list("Zoe, zoe@xn--mller-kva.example")) == 0
    expect zoe.send(Server.people.invite("Zoe", "zoe@xn--mller-kva.example", :member)) fails e
      and e.code == "taken"
    expect zoe.send(Server.people.list()).size == 1
  })
}

test "a restart with another spelling in ADMIN_EMAIL gives a member no role, and says why" {
  play(() => {
    (admin, since) = (signed_in("admin"), checkpoint())
    admin.send(Server.people.invite("Zoe", "zoe@müller.example", :member))
    start(["ADMIN_EMAIL=zoe@müller.example"])
    expect admin.send(Server.people.list()).map(it => it.access.role) == [:admin, :member]
    expect since.was_logged("under another spelling")
  })
}

// Gives Zoe two accounts, as an earlier release could.
fn add_both_accounts() {
  with saved_state.Store = database.open(state.store_options) {
    members.add_admin_from_env("ADMIN_EMAIL", "ADMIN_PASSWORD", database)
    members.add_admin_from_env("SECOND_EMAIL", "SECOND_PASSWORD", database)
  }
}

fn main_on_older_data() -> u8 {
  add_both_accounts() catch e { panic("{e}") }
  main.main()
}

test "where older data has an account under each spelling, each keeps its own" {
  (first, second) = each(
    ("zoe@müller.example", "zoe@xn--mller-kva.example"),
    ("zoë@xn--mller-kva.example", "zoë@müller.example"),
  )

  settings = scene_settings(first) + ["SECOND_EMAIL={second}", "SECOND_PASSWORD=second-password"]
  scenarios.run(main_on_older_data, settings: settings, () => {
    expect sign_in(second, password: "second-password") is not none
    since = checkpoint()
    anonymous().send(Server.reset.send_link(second))
    follow_link(since, password: "third-password")
    expect sign_in(second, password: "third-password") is not none

    zoe = sign_in(first) else panic("its password is as it was")
    expect zoe.send(Server.people.invite_list("Zoe, {first}\nZoe, {second}\nBo, bo@example.com"))
      == 1
    expect zoe.send(Server.people.list()).map(it => it.email) == [first, second, "bo@example.com"]
  })
}

test "a pasted list that has both spellings invites one, and two invitations at once add one" {
  play(() => {
    admin = signed_in("admin")
    lines = "Zoë, zoë@müller.example\nZoë, zoë@xn--mller-kva.example"
    expect admin.send(Server.people.invite_list(lines)) == 1

    racing = ["åsa@müller.example", "åsa@xn--mller-kva.example"]
    simulate(only: [], () => {
      _ = tasks.map_index(2, i => admin.post_call(Server.people.invite("Åsa", racing[i], :member)))
      expect admin.send(Server.people.list()).size == 3
    })
  })
}

// `domain` is the one that the spelling stands for.
table Spelling | typed: Str              | domain: Str {
  accented     | "müller.example"        | "müller"
  capitals     | "MÜLLER.example"        | "müller"
  decomposed   | "mu\u{308}ller.example" | "müller"
  ascii        | "xn--mller-kva.example" | "müller"
  plain        | "muller.example"        | "muller"
  full_width   | "ｍuller.example"       | "muller"
}

table Owner | typed: Str | folded: Str {
  plain     | "zoe"      | "zoe"
  accented  | "zoë"      | "zoë"
  capitals  | "ZOË"      | "zoë"
}

type Way = admin_email | form | list
type Additions = List<(Way, Owner, Spelling)> where it.size <= 4

fn check_additions(additions: [(Way, Owner, Spelling)]) {
  play(() => {
    admin = signed_in("admin")
    var added = Set<(Text, Text)>()
    for (way, owner, spelling) in additions {
      address: Text = "{owner.typed}@{spelling.typed}"
      is_new = added.add((owner.folded, spelling.domain))
      since = checkpoint()
      match way {
        :admin_email => start(["ADMIN_EMAIL={address}"])
        :form => {
          status = admin.post_call(Server.people.invite("Zoe", address, :member)).status()
          expect status == if is_new { 200 } else { 409 }
        }
        :list => {
          count = admin.send(Server.people.invite_list("Zoe, {address}"))
          expect count == if is_new { 1 } else { 0 }
        }
      }

      if is_new and way is not :admin_email { follow_link(since) }
      expect admin.send(Server.people.list()).size == 1 + added.size
      for other in Spelling.all.filter(it => it.domain == spelling.domain) {
        expect sign_in("{owner.typed}@{other.typed}") is not none
      }
    }
  })
}

test "however accounts are added, a mailbox has one, and every spelling finds it" (
  additions: Additions,
) {
  set_time_limit(3m)
  check_additions(additions)
}

test "that holds for each two ways of adding the same mailbox, in either order of spelling" {
  set_time_limit(3m)
  (first, second) = each((Spelling.accented, Spelling.ascii), (Spelling.ascii, Spelling.accented))
  owner = each(Owner.plain, Owner.accented)
  check_additions([(each(Way.all), owner, first), (each(Way.all), owner, second)])
}
