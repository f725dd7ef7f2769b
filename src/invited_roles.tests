// Nobody joins as a secretary or an admin on the word of someone who is no longer an admin.
import tasks
import test_tabs { BrowserTab, css }
import server/scenarios { Checkpoint, checkpoint, kill, start, wait }
import ./account
import ./helpers {
  follow_link, id_of, invited, invitees, open_menu, press_and_agree, seen_by, signed_in,
}
import ./main { play }
import ./outlook
import ./people
import ./roles { Role }

with scenarios, test_tabs

fn choose_and_agree(tab: BrowserTab, name: Str, item: Str) {
  open_menu(tab, name)
  press_and_agree(tab, item)
}

// Ann is an admin, and only Ed accepts her invitation. Returns the other admin's People screen.
fn after_anns_invitations(since: Checkpoint) -> BrowserTab {
  (ann, _) = invited("ann", :admin)
  ann.send(Server.people.invite("bo", "bo@example.com", :admin))
  ann.send(Server.people.invite("cy", "cy@example.com", :secretary))
  ann.send(Server.people.invite("di", "di@example.com", :member))
  ann.send(Server.people.invite("ed", "ed@example.com", :secretary))
  follow_link(since, to: "ed")
  signed_in("admin").open_tab("/people")
}

test "when an admin leaves, those who haven't accepted their roles join as members" {
  play(() => {
    since = checkpoint()
    tab = after_anns_invitations(since)
    choose_and_agree(tab, "ann", "Mark as left")
    expect invitees() == ["bo member", "cy member", "di member"]
    expect tab.is_visible("2 invitations changed to the role of member.")
    expect signed_in("ed").send(Server.account.me()).is_secretary

    follow_link(since, to: "bo")
    choose_and_agree(tab, "ann", "Let back in")
    expect signed_in("bo").send(Server.outlook.on_day(none)) fails e and e.kind is :forbidden
    expect invitees() == ["cy member", "di member"]
  })
}

test "a role goes with the admin who last set it, and not one who only invited again" {
  play(() => {
    tab = after_anns_invitations(checkpoint())
    choose_and_agree(tab, "cy", "Make admin")
    choose_and_agree(tab, "bo", "Invite again")
    choose_and_agree(tab, "ann", "Make secretary")
    expect invitees() == ["bo member", "cy admin", "di member"]
    expect tab.is_visible("1 invitation changed to the role of member.")
  })
}

test "a role doesn't go with the secretary who sent the invitation" {
  play(() => {
    ((ann, _), (sam, _)) = (invited("ann", :admin), invited("sam", :secretary))
    sam.send(Server.people.invite("fay", "fay@example.com", :member))
    choose_and_agree(ann.open_tab("/people"), "fay", "Make admin")

    tab = signed_in("admin").open_tab("/people")
    choose_and_agree(tab, "sam", "Mark as left")
    expect invitees() == ["fay admin"] and not tab.screen().contains("changed")
    choose_and_agree(tab, "ann", "Mark as left")
    expect invitees() == ["fay member"]
  })
}

test "the count is shown even if the removed admin's row has left the table" {
  play(() => {
    tab = after_anns_invitations(checkpoint())
    (search, item) =
      each(("Joined", "Mark as left"), ("Admin", "Make member"), ("Admin", "Make secretary"))
    tab.type(css("input[type=search]"), search)
    wait(2s)
    choose_and_agree(tab, "ann", item)
    expect not tab.is_visible("Change ann@example.com")
    expect tab.is_visible("2 invitations changed to the role of member.")
  })
}

test "an admin can't give a role while they're being removed" {
  set_time_limit(2m)
  play(() => {
    (admin, (ann, ann_id)) = (signed_in("admin"), invited("ann", :admin))
    admin.send(Server.people.invite("cy", "cy@example.com", :member))
    (seen, cy) = (seen_by(admin, ann_id), seen_by(ann, id_of(ann, "cy")))
    removal = each(Server.people.set_disabled(seen, true), Server.people.set_role(seen, :secretary))
    simulate(only: [], () => {
      statuses = tasks.map_index(3, i => match i {
        0 => ann.post_call(Server.people.invite("bo", "bo@example.com", :admin)).status()
        1 => admin.post_call(removal).status()
        else => ann.post_call(Server.people.set_role(cy, :admin)).status()
      })

      expected: List<Text> = if statuses[0] == 200 {
        ["bo member", "cy member"]
      } else {
        ["cy member"]
      }

      expect statuses[1] == 200 and invitees() == expected
    })
  })
}

// The rest runs histories on both the server and a plain model, which is written from NOTES.md.
type Who = ann | bo | cy | di

type Act =
  | invite(Role)
  | set_role(Role)
  | invite_again
  | withdraw
  | leave_or_return
  | accept
  | restart

// The first admin steps in if `by` isn't an admin, or is `to`.
data Step { by: Who, act: Act, to: Who }
type Steps = List<Step> where it.size <= 10

data Place {
  role: Role,
  giver: Text,
  has_joined: Bool = false,
  has_left: Bool = false,
  has_link: Bool = true,
}

type Model { since: Checkpoint, places: Map<Who, Place> = Map() }

fn Place.is_admin(self) -> Bool { @role is :admin and @has_joined and not @has_left }

fn Model.apply(edit self, step: Step) {
  Step { by, act, to } = step
  actor: Text = if by != to and @places.get(by)?.is_admin() == true { by.name } else { "admin" }
  staff = signed_in(actor)
  if act is :invite(role) {
    if @places.get(to) is some(place) and (place.has_joined or place.has_left) { return }
    staff.send(Server.people.invite(to.name, "{to.name}@example.com", role))
    @places[to] = Place { role, giver: actor }
    return
  }

  edit place = @places.get(to) else return
  seen = seen_by(staff, id_of(staff, to.name))
  is_waiting = not place.has_joined and not place.has_left
  match act {
    :set_role(role) => {
      _ = staff.send(Server.people.set_role(seen, role))
      place = Place { ..place, role, giver: actor }
    }
    :leave_or_return => {
      _ = staff.send(Server.people.set_disabled(seen, not place.has_left))
      place = Place { ..place, has_left: not place.has_left, has_link: false }
    }
    :invite_again if is_waiting => {
      staff.send(Server.people.invite_again(seen))
      place.has_link = true
    }
    :accept if is_waiting and place.has_link => {
      wait(2s)  // for the newest link
      follow_link(@since, to: to.name)
      place.has_joined = true
    }
    :withdraw if not place.has_joined => {
      staff.send(Server.people.withdraw(seen))
      _ = @places.swap_remove(to)
    }
    :restart => {
      kill()
      start([])
    }
    else => {}
  }
}

// A role that hasn't been accepted lasts only while its giver is an admin.
fn Model.end_unbacked_roles(edit self) {
  admins = @places.filter((_, it) => it.is_admin()).map((who, _) => Text(who.name)) + ["admin"]
  for who in Who.all {
    edit place = @places.get(who) else continue
    if not place.has_joined and not admins.has(place.giver) { place.role = :member }
  }
}

const opening: List<Step> = [
  Step { by: :ann, act: :invite(:admin), to: :ann },
  Step { by: :ann, act: :accept, to: :ann },
  Step { by: :ann, act: :invite(:admin), to: :bo },
  Step { by: :bo, act: :accept, to: :bo },
  Step { by: :ann, act: :invite(:admin), to: :cy },
  Step { by: :bo, act: :invite(:secretary), to: :di },
]

fn check_history(steps: [Step]) {
  play(() => {
    var model = Model { since: checkpoint() }
    for step in opening + steps {
      model.apply(step)
      model.end_unbacked_roles()
      listed = signed_in("admin").send(Server.people.list())
      for who in Who.all {
        person = listed.first_where(it => it.name == who.name)
        expect person.map(it => (it.access.role, not it.is_invited, it.access.is_disabled))
          == model.places.get(who).map(it => (it.role, it.has_joined, it.has_left))
      }
    }
  })
}

test "everyone's role agrees with a plain model" (steps: Steps) {
  set_time_limit(5m)
  check_history(steps)
}

test "it agrees whatever is done to an invitation before either admin is removed" {
  set_time_limit(5m)
  earlier = each(
    Act.invite(:secretary),
    :set_role(:admin),
    :set_role(:member),
    :invite_again,
    :withdraw,
    :leave_or_return,
    :accept,
    :restart,
  )
  (removal, undoing) = each(
    (Act.leave_or_return, Act.leave_or_return),
    (Act.set_role(:secretary), Act.set_role(:admin)),
  )
  (by, to) = each((Who.ann, Who.bo), (Who.bo, Who.ann))
  check_history([
    Step { by: :bo, act: earlier, to: :cy },
    Step { by, act: removal, to },
    Step { by, act: undoing, to },
    Step { by, act: :accept, to: :cy },
  ])
}
