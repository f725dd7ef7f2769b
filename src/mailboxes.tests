// An address has several spellings. Each finds its account, and none gets it a second one.
import tasks
import test_tabs { open_tab }
import server/members
import server/saved_state
import server/scenarios { TestClient, anonymous, as_user, checkpoint, start }
import ./account
import ./helpers { follow_link, signed_in }
import ./main { play, scene_settings }
import ./state { database }
import ./people
import ./reset

with scenarios, test_tabs

fn sign_in(address: Str, password: Str = "a-password") -> TestClient? {
  reply = anonymous().post_call(Server.account.sign_in(address, password))
  if reply.status() == 200 { as_user("zoe").with_login(reply) } else { none }
}

fn can_sign_in_by_form(typed: Str) -> Bool {
  tab = open_tab("/", browser: "home")
  tab.type("Email", typed)
  tab.type("Password", "a-password")
  tab.click("Sign in")
  tab.is_visible("Sign out")
}

test "someone from a pasted list can sign in, though their address has an accent" {
  play(() => {
    (address, since) = (each("zoë@example.com", "zoe@müller.example"), checkpoint())
    _ = signed_in("admin").send(Server.people.invite_list("Zoë, {address}"))
    follow_link(since)
    expect can_sign_in_by_form(address)
  })
}

test "whoever is invited can sign in, reset their password and isn't invited twice" {
  set_time_limit(5m)
  play(() => {
    (invited_as, typed) = each(
      ("Z.O'Neil+club@example.com", "z.o'neil+club@example.com "),
      ("zoë@example.com", "Zoë@example.com"),
      ("zoe@müller.example", "zoe@müller.example"),
      ("zoe@xn--mller-kva.example", "zoe@müller.example"),  // as a browser may spell it
    )

    (admin, since) = (signed_in("admin"), checkpoint())
    if each("list", "form") == "list" {
      expect admin.send(Server.people.invite_list("Zoë, {invited_as}")) == 1
    } else {
      office = admin.open_tab("/people")
      office.type("Their name", "Zoë")
      office.type("Their email", "{invited_as} ")
      office.click("Invite")
    }

    follow_link(since)
    expect can_sign_in_by_form(typed)
    expect admin.send(Server.people.invite_list("Zoë, {typed}")) == 0
    expect admin.send(Server.people.invite("Zoë", typed.trim(), :member)) fails e
      and e.code == "taken"

    (tab, forgotten_at) = (open_tab("/forgot-password", browser: "phone"), checkpoint())
    tab.type("Email", typed)
    tab.click("Send a link")
    follow_link(forgotten_at)
  })
}

// Otherwise a stranger could tell who is a member by whether they're made to wait.
test "wrong passwords slow down both spellings of an address, whether or not it's a member's" {
  play(() => {
    signed_in("admin").send(Server.people.invite("Zoë", "zoe@xn--mller-kva.example", :member))
    start(["ADMIN_EMAIL=zoë@müller.example"])
    name = each("zoe", "zoë", "stranger", "strängér")
    for _ in 0..10 {
      _ = anonymous()
        .post_call(Server.account.sign_in("{name}@xn--mller-kva.example", "a-wrong-one"))
    }

    began = Clock.now()
    _ = anonymous().post_call(Server.account.sign_in("{name}@müller.example", "a-wrong-one"))
    expect Clock.now() - began >= 1s
  })
}

test "the first admin is found by either spelling of her domain, and isn't invited again" {
  scenarios.run(main.main, settings: scene_settings("zoe@müller.example"), () => {
    expect sign_in("zoe@müller.example") is not none
    expect sign_in("zoe@xn--mller-kva.example") is not none

    since = checkpoint()
    anonymous().send(Server.reset.send_link("zoe@xn--mller-kva.example"))
    follow_link(since, password: "another-password")
    zoe = sign_in("zoe@müller.example", password: "another-password") else panic("it was just set")
    expect zoe.send(Server.people.invite_list("Zoe, zoe@xn--mller-kva.example")) == 0
    expect zoe.send(Server.people.invite("Zoe", "zoe@xn--mller-kva.example", :member)) fails e
      and e.code == "taken"
    expect zoe.send(Server.people.list()).size == 1
  })
}

test "a restart with another spelling in ADMIN_EMAIL gives a member no role, and says why" {
  play(() => {
    (admin, since) = (signed_in("admin"), checkpoint())
    admin.send(Server.people.invite("Zoe", "zoe@müller.example", :member))
    start(["ADMIN_EMAIL=zoe@müller.example"])
    expect admin.send(Server.people.list()).map(it => it.access.role) == [:admin, :member]
    expect since.was_logged("under another spelling")
  })
}

// Gives Zoe two accounts, as an earlier release could.
fn add_both_accounts() {
  with saved_state.Store = database.open(state.store_options) {
    members.add_admin_from_env("ADMIN_EMAIL", "ADMIN_PASSWORD", database)
    members.add_admin_from_env("SECOND_EMAIL", "SECOND_PASSWORD", database)
  }
}

fn main_on_older_data() -> u8 {
  add_both_accounts() catch e { panic("{e}") }
  main.main()
}

test "where older data has an account under each spelling, each keeps its own" {
  (first, second) = each(
    ("zoe@müller.example", "zoe@xn--mller-kva.example"),
    ("zoë@xn--mller-kva.example", "zoë@müller.example"),
  )

  settings = scene_settings(first) + ["SECOND_EMAIL={second}", "SECOND_PASSWORD=second-password"]
  scenarios.run(main_on_older_data, settings: settings, () => {
    expect sign_in(second, password: "second-password") is not none
    since = checkpoint()
    anonymous().send(Server.reset.send_link(second))
    follow_link(since, password: "third-password")
    expect sign_in(second, password: "third-password") is not none

    zoe = sign_in(first) else panic("its password is as it was")
    expect zoe.send(Server.people.invite_list("Zoe, {first}\nZoe, {second}\nBo, bo@example.com"))
      == 1
    expect zoe.send(Server.people.list()).map(it => it.email) == [first, second, "bo@example.com"]
  })
}

test "a pasted list that has both spellings invites one, and two invitations at once add one" {
  play(() => {
    admin = signed_in("admin")
    lines = "Zoë, zoë@müller.example\nZoë, zoë@xn--mller-kva.example"
    expect admin.send(Server.people.invite_list(lines)) == 1

    racing = ["åsa@müller.example", "åsa@xn--mller-kva.example"]
    simulate(only: [], () => {
      _ = tasks.map_index(2, i => admin.post_call(Server.people.invite("Åsa", racing[i], :member)))
      expect admin.send(Server.people.list()).size == 3
    })
  })
}

test "a domain with a symbol is taken, and is the one kind that can get a second account" {
  play(() => {
    lines = "Zoe, zoe@☃.example\nZoe, zoe@xn--n3h.example"
    expect signed_in("admin").send(Server.people.invite_list(lines)) == 2
  })
}

// `domain` is the one that the spelling stands for.
table Spelling | typed: Str              | domain: Str {
  accented     | "müller.example"        | "müller"
  capitals     | "MÜLLER.example"        | "müller"
  decomposed   | "mu\u{308}ller.example" | "müller"
  ascii        | "xn--mller-kva.example" | "müller"
  plain        | "muller.example"        | "muller"
  full_width   | "ｍuller.example"       | "muller"
}

table Owner | typed: Str | folded: Str {
  plain     | "zoe"      | "zoe"
  accented  | "zoë"      | "zoë"
  capitals  | "ZOË"      | "zoë"
}

type Way = admin_email | form | list
type Additions = List<(Way, Owner, Spelling)> where it.size <= 4

fn check_additions(additions: [(Way, Owner, Spelling)]) {
  play(() => {
    admin = signed_in("admin")
    var added = Set<(Text, Text)>()
    for (way, owner, spelling) in additions {
      address: Text = "{owner.typed}@{spelling.typed}"
      is_new = added.add((owner.folded, spelling.domain))
      since = checkpoint()
      match way {
        :admin_email => start(["ADMIN_EMAIL={address}"])
        :form => {
          status = admin.post_call(Server.people.invite("Zoe", address, :member)).status()
          expect status == if is_new { 200 } else { 409 }
        }
        :list => {
          count = admin.send(Server.people.invite_list("Zoe, {address}"))
          expect count == if is_new { 1 } else { 0 }
        }
      }

      if is_new and way is not :admin_email { follow_link(since) }
      expect admin.send(Server.people.list()).size == 1 + added.size
      for other in Spelling.all.filter(it => it.domain == spelling.domain) {
        expect sign_in("{owner.typed}@{other.typed}") is not none
      }
    }
  })
}

test "however accounts are added, a mailbox has one, and every spelling finds it" (
  additions: Additions,
) {
  set_time_limit(3m)
  check_additions(additions)
}

test "that holds for each two ways of adding the same mailbox, in either order of spelling" {
  set_time_limit(3m)
  (first, second) = each((Spelling.accented, Spelling.ascii), (Spelling.ascii, Spelling.accented))
  owner = each(Owner.plain, Owner.accented)
  check_additions([(each(Way.all), owner, first), (each(Way.all), owner, second)])
}
