// Inviting one person or a pasted list, inviting again, and withdrawing an invitation.
//
// Checking the mail settings needs a port, which a transaction can't use. So each mutation that
// sends mail does that first and returns `After`, whose `save` is the transaction.
part of people

import server/backend { After }
import server/password_reset
import ../share/visible
import ./account_mail
import ./addresses
import ./events
import ./pasted_list { Invitee }

// Adds a member, and mails them a link. Until they've used it, inviting their address again
// replaces their name and role, and sends a new one.
export mutation invite(_: Staff, name: UserName, email: Text, role: Role) -> After<OnePerson, ()> {
  account_mail.check_can_send()
  After(OnePerson { name, email, role })
}

data OnePerson { name: UserName, email: Text, role: Role }

OnePerson is backend.Change {
  fn save(self, staff: Staff, edit db: State, edit tx: Tx) {
    // If the mailbox has an account, this needs its spelling, so as to replace it or be refused.
    address = addresses.as_saved(tx.members, @email)
    send_invitation(staff, edit db, edit tx, @name, address, @role)
  }
}

// Invites everyone in a pasted list who has no account yet, and returns how many that was. If any
// line can't be read, nobody is invited.
export mutation invite_list(_: Staff, lines: Text) -> After<WholeList, Int> {
  account_mail.check_can_send()
  After(WholeList { invitees: pasted_list.parse(lines) })
}

data WholeList { invitees: List<Invitee> }

WholeList is backend.Change {
  fn save(self, staff: Staff, edit db: State, edit tx: Tx) -> Int {
    // A list only needs to know which mailboxes to skip, so it reads the accounts once.
    // `addresses.as_saved` would read them all again for each of what may be thousands of lines.
    var taken = Set.of(tx.members.list().items.map(it => addresses.mailbox(it.name))), count = 0
    for invitee in @invitees {
      if not taken.add(addresses.mailbox(invitee.email)) { continue }
      address = addresses.in_ascii(invitee.email)
      send_invitation(staff, edit db, edit tx, invitee.name, address, :member)
      count += 1
    }

    count
  }
}

// `address` is spelled as the account has it, or will.
fn send_invitation(
  staff: Staff,
  edit db: State,
  edit tx: Tx,
  name: UserName,
  address: Str,
  role: Role,
) {
  if role is not :member { roles.check_at_least(staff.role, :admin) }
  visible.check_name(name, field: "name")
  if not addresses.is_usable(address) {
    fail calls.invalid("Enter an email address, such as ann@example.com.", field: "email")
  }

  member = password_reset.invite(edit tx, address, members.as_staff(staff), database)
  give_role(staff, edit db, edit tx, member.id, role)
  db.names.put(member.id, name)
}

// Mails a new link to someone who hasn't accepted, and changes nothing else about them.
export mutation invite_again(_: Staff, seen: Seen<Access>) -> After<NewLink, ()> {
  account_mail.check_can_send()
  After(NewLink { seen })
}

data NewLink { seen: Seen<Access> }

NewLink is backend.Change {
  fn save(self, staff: Staff, edit _db: State, edit tx: Tx) {
    member = unchanged_member(tx, @seen)
    _ = password_reset.invite(edit tx, member.name, members.as_staff(staff), database)
  }
}

// Removes someone who hasn't accepted, which ends their link and frees their address.
export mutation withdraw(staff: Staff, edit db: State, edit tx: Tx, seen: Seen<Access>) {
  member = unchanged_member(tx, seen)
  members.withdraw_invitation(edit tx, member.id, members.as_staff(staff), database)
  db.names.remove(member.id)
  db.role_givers.remove(member.id)
  events.drop_from_lists(edit db.events, member.id)
}
