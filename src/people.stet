// What secretaries and admins do to other people's accounts. Each can change those of a lower rank,
// and admins can also demote or disable each other. Nobody can change their own, so an admin is
// always left.
//
// Nothing here sets a password or an address, since whoever can do that can sign in as anyone, and
// read what's private to them. People choose their own passwords, by a link that's mailed to them.
import calls { Seen }
import unicode
import server/backend { After, Staff, Tx }
import server/members { Member }
import server/password_reset
import ../share/visible
import ./account
import ./account { UserName }
import ./account_mail
import ./addresses
import ./roles
import ./roles { Role }
import ./state { database, State }
import ./events

// If the role went to whoever joined first, a stranger could take over a new server. If no admin
// can sign in, a new ADMIN_EMAIL adds another, who can then disable the old ones. `State.rules`
// refuses another spelling of an address that has an account, and the server only logs that.
pub fn add_first_admin() {
  members.add_admin_from_env_with(
    "ADMIN_EMAIL",
    "ADMIN_PASSWORD",
    database,
    Role.admin.rank(),
    (draft, admin) => { draft.state.names.insert(admin.id, "Admin") },
  )
}

// What a decision about someone depends on. It leaves out their name, or they could fend off a
// decision by changing that. Whether they've accepted is checked by the calls that it matters to.
pub data Access { key id: Text, role: Role, is_disabled: Bool }

fn access_of(member: Member) -> Access {
  Access { id: member.id, role: roles.with_rank(member.role), is_disabled: member.disabled }
}

pub data Person {
  key id: Text,
  name: UserName,
  email: Text,
  access: Access,
  is_invited: Bool,
  may_change: Bool,
}

export query list(staff: Staff) -> List<Person> {
  database.members().list().items.map(member => Person {
    id: member.id,
    name: account.name_of(database.state(), member.id),
    email: member.name,
    access: access_of(member),
    is_invited: member.invited,
    may_change: member.role < staff.role
      or (member.role == staff.role and staff.role >= Role.admin.rank() and member.id != staff.id),
  })
}

// Adds a member, and mails them a link. Until they've used it, inviting them again sends a new one.
// Checking the mail settings needs a port, which a transaction can't use. So this returns `After`,
// and Invitation's `save` is the transaction.
export mutation invite(_: Staff, name: UserName, email: Text, role: Role) -> After<Invitation, ()> {
  account_mail.check_can_send()
  After(Invitation { name, email, role })
}

data Invitation { name: UserName, email: Text, role: Role }

Invitation is backend.Change {
  fn save(self, staff: Staff, edit db: State, edit tx: Tx) {
    @send_to(addresses.as_saved(tx.members, @email), staff, edit db, edit tx)
  }
}

// `address` is its email, spelled as the account has it or will.
fn Invitation.send_to(self, address: Str, staff: Staff, edit db: State, edit tx: Tx) {
  if @role is not :member { roles.check_at_least(staff.role, :admin) }
  visible.check_name(@name, field: "name")
  if not addresses.is_usable(address) {
    fail calls.invalid("Enter an email address, such as ann@example.com.", field: "email")
  }

  member = password_reset.invite(edit tx, address, members.as_staff(staff), database)
  give_role(staff, edit db, edit tx, member.id, @role)
  db.names.put(member.id, @name)
}

// Invites everyone in a pasted list who has no account yet, and returns how many that was. If any
// line can't be read, nobody is invited.
export mutation invite_list(_: Staff, lines: Text) -> After<Invitations, Int> {
  account_mail.check_can_send()
  var wanted = List<Invitation>()
  for index, line in lines.lines() {
    if line.is_blank() { continue }
    invitation = parse_invitation(line) else fail calls.invalid(
      "Line {index + 1} needs a name, a comma and an email.",
      field: "lines",
    )

    wanted.push(invitation)
  }

  After(Invitations { wanted })
}

// The address is last, since a name may have a comma in it.
fn parse_invitation(line: Str) -> Invitation? {
  with_commas = unicode.trim(line).replace("\t", ",")
  (before, after) = with_commas.cut_last(',')
  if before.has('@') { return none }  // There's no telling which of two addresses is meant.
  email = unicode.trim(try after)
  name = try UserName.of(unicode.trim(before))
  if visible.is_blank(name) or not visible.is_one_line(name) { return none }
  if not addresses.is_usable(email) { return none }
  Invitation { name, email, role: :member }
}

data Invitations { wanted: List<Invitation> }

Invitations is backend.Change {
  fn save(self, staff: Staff, edit db: State, edit tx: Tx) -> Int {
    var taken = Set.of(tx.members.list().items.map(it => addresses.mailbox(it.name))), count = 0
    for invitation in @wanted {
      if not taken.add(addresses.mailbox(invitation.email)) { continue }
      invitation.send_to(addresses.in_ascii(invitation.email), staff, edit db, edit tx)
      count += 1
    }

    count
  }
}

// Returns whom a decision is about, and refuses it if their access has changed since it was seen.
fn unchanged_member(tx: Tx, seen: Seen<Access>) -> Member {
  member =
    tx.members.get(seen.value.id) else fail calls.not_found("Their invitation was withdrawn.")
  seen.check_unchanged(access_of(member))
  member
}

// Mails a new link to someone who hasn't accepted, and changes nothing else about them.
export mutation invite_again(_: Staff, seen: Seen<Access>) -> After<NewLink, ()> {
  account_mail.check_can_send()
  After(NewLink { seen })
}

data NewLink { seen: Seen<Access> }

NewLink is backend.Change {
  fn save(self, staff: Staff, edit _db: State, edit tx: Tx) {
    member = unchanged_member(tx, @seen)
    _ = password_reset.invite(edit tx, member.name, members.as_staff(staff), database)
  }
}

// Removes someone who hasn't accepted, which ends their link and frees their address.
export mutation withdraw(staff: Staff, edit db: State, edit tx: Tx, seen: Seen<Access>) {
  member = unchanged_member(tx, seen)
  members.withdraw_invitation(edit tx, member.id, members.as_staff(staff), database)
  db.names.remove(member.id)
  db.role_givers.remove(member.id)
  events.drop_from_lists(edit db.events, member.id)
}

// Returns how many other people's invitations this changed.
export mutation set_role(
  staff: Staff,
  edit db: State,
  edit tx: Tx,
  seen: Seen<Access>,
  role: Role,
) -> Int {
  roles.check_at_least(staff.role, :admin)
  member = unchanged_member(tx, seen)
  give_role(staff, edit db, edit tx, member.id, role)
  if role is :admin { 0 } else { end_roles_from(staff, edit db, edit tx, member) }
}

// For someone who has left. They're signed out and can't sign in, and their rows stay. Returns how
// many other people's invitations this changed.
export mutation set_disabled(
  staff: Staff,
  edit db: State,
  edit tx: Tx,
  seen: Seen<Access>,
  is_disabled: Bool,
) -> Int {
  member = unchanged_member(tx, seen)
  if not is_disabled {
    members.enable(edit tx, member.id, members.as_staff(staff), database)
    return 0
  }

  members.disable(edit tx, member.id, members.as_staff(staff), database)
  end_roles_from(staff, edit db, edit tx, member)
}

fn give_role(staff: Staff, edit db: State, edit tx: Tx, id: Str, role: Role) {
  members.set_role(edit tx, id, role.rank(), members.as_staff(staff), database)
  if role is :member { db.role_givers.remove(id) } else { db.role_givers.put(id, tx.user_id) }
}

// Makes plain members of those who were invited to a role on a removed admin's word, and returns
// how many that was.
fn end_roles_from(staff: Staff, edit db: State, edit tx: Tx, removed: Member) -> Int {
  invitees = invited_on_word_of(db, tx.members.list().items, removed)
  for invitee in invitees { give_role(staff, edit db, edit tx, invitee.id, :member) }
  invitees.size
}

// A role whose giver wasn't recorded may have come from any admin who has joined.
fn invited_on_word_of(db: State, accounts: [Member], giver: Member) -> List<Member> {
  if giver.role < Role.admin.rank() or giver.invited { return [] }
  accounts.filter(it => {
    it.invited
      and it.role > Role.member.rank()
      and (db.role_givers.get(it.id) else giver.id) == giver.id
  })
}
