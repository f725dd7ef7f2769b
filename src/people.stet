// What secretaries and admins do to other people's accounts. Each can change those of a lower rank,
// and admins can also demote or disable each other. Nobody can change their own, so an admin is
// always left.
//
// Nothing here sets a password or an address, since whoever can do that can sign in as anyone, and
// read what's private to them. People choose their own passwords, by a link that's mailed to them.

// Inviting is a part and not a module, since a call's address is made from its module's name.
part invitations

import calls { Seen }
import server/backend { Staff, Tx }
import server/members { Member }
import ./account { UserName }
import ./roles { Role }
import ./state { State, database }

// If the role went to whoever joined first, a stranger could take over a new server. If no admin
// can sign in, a new ADMIN_EMAIL adds another, who can then disable the old ones. `State.rules`
// refuses another spelling of an address that has an account, and the server only logs that.
pub fn add_first_admin() {
  members.add_admin_from_env_with(
    "ADMIN_EMAIL",
    "ADMIN_PASSWORD",
    database,
    Role.admin.rank(),
    (draft, admin) => { draft.state.names.insert(admin.id, "Admin") },
  )
}

// What a decision about someone depends on. It leaves out their name, or they could fend off a
// decision by changing that. Whether they've accepted is checked by the calls that it matters to.
pub data Access { key id: Text, role: Role, is_disabled: Bool }

fn access_of(member: Member) -> Access {
  Access { id: member.id, role: roles.with_rank(member.role), is_disabled: member.disabled }
}

pub data Person {
  key id: Text,
  name: UserName,
  email: Text,
  access: Access,
  is_invited: Bool,
  may_change: Bool,
}

export query list(staff: Staff) -> List<Person> {
  database.members().list().items.map(member => Person {
    id: member.id,
    name: account.name_of(database.state(), member.id),
    email: member.name,
    access: access_of(member),
    is_invited: member.invited,
    may_change: member.role < staff.role
      or (member.role == staff.role and staff.role >= Role.admin.rank() and member.id != staff.id),
  })
}

// Returns whom a decision is about, and refuses it if their access has changed since it was seen.
fn unchanged_member(tx: Tx, seen: Seen<Access>) -> Member {
  member =
    tx.members.get(seen.value.id) else fail calls.not_found("Their invitation was withdrawn.")
  seen.check_unchanged(access_of(member))
  member
}

// Returns how many other people's invitations this changed.
export mutation set_role(
  staff: Staff,
  edit db: State,
  edit tx: Tx,
  seen: Seen<Access>,
  role: Role,
) -> Int {
  roles.check_at_least(staff.role, :admin)
  member = unchanged_member(tx, seen)
  give_role(staff, edit db, edit tx, member.id, role)
  if role is :admin { 0 } else { end_roles_from(staff, edit db, edit tx, member) }
}

// For someone who has left. They're signed out and can't sign in, and their rows stay. Returns how
// many other people's invitations this changed.
export mutation set_disabled(
  staff: Staff,
  edit db: State,
  edit tx: Tx,
  seen: Seen<Access>,
  is_disabled: Bool,
) -> Int {
  member = unchanged_member(tx, seen)
  if not is_disabled {
    members.enable(edit tx, member.id, members.as_staff(staff), database)
    return 0
  }

  members.disable(edit tx, member.id, members.as_staff(staff), database)
  end_roles_from(staff, edit db, edit tx, member)
}

fn give_role(staff: Staff, edit db: State, edit tx: Tx, id: Str, role: Role) {
  members.set_role(edit tx, id, role.rank(), members.as_staff(staff), database)
  if role is :member { db.role_givers.remove(id) } else { db.role_givers.put(id, tx.user_id) }
}

// Makes plain members of those who were invited to a role on a removed admin's word, and returns
// how many that was.
fn end_roles_from(staff: Staff, edit db: State, edit tx: Tx, removed: Member) -> Int {
  invitees = invited_on_word_of(db, tx.members.list().items, removed)
  for invitee in invitees { give_role(staff, edit db, edit tx, invitee.id, :member) }
  invitees.size
}

// A role whose giver wasn't recorded may have come from any admin who has joined.
fn invited_on_word_of(db: State, accounts: [Member], giver: Member) -> List<Member> {
  if giver.role < Role.admin.rank() or giver.invited { return [] }
  accounts.filter(it => {
    it.invited
      and it.role > Role.member.rank()
      and (db.role_givers.get(it.id) else giver.id) == giver.id
  })
}
