// The email addresses that accounts go by.
import smtp
import unicode
import server/account
import server/members { Members }

// Whether an account can have this address, and its invitation can be mailed.
pub fn is_usable(address: Str) -> Bool {
  account.is_email(address) and smtp.Address.parse_international(address) is not none
}

// Spells an address's domain in ASCII, as in zoë@xn--mller-kva.example for zoë@müller.example.
pub fn in_ascii(address: Str) -> Text {
  (owner, some(domain)) = address.cut_last('@') else return address
  if domain.bytes.all(byte => byte < 128) or not account.is_email(address) { return address }

  // `with_ascii_domain` gives up at an accent before the @, or a full-width letter after it.
  stand_in = smtp.Address.parse_international("x@{unicode.nfkc(domain)}") else return address
  "{owner}{stand_in.with_ascii_domain().as_str()[1..]}"
}

// This is the same for every spelling of an address. Accounts ignore case too.
pub fn mailbox(address: Str) -> Text { unicode.fold_simple(in_ascii(address)) }

// Returns the ids of the accounts that have the same mailbox as another.
pub fn sharing_a_mailbox(everyone: Members) -> List<Text> {
  var ids = Map<Text, List<Text>>()
  for member in everyone.list().items {
    ids.get_or_insert(mailbox(member.name), []).push(member.id)
  }

  ids.values().filter(it => it.size > 1).flat_map(it => it)
}

// Returns an address as its account spells it, or as a new one would. An invitation saves its
// domain in ASCII, but ADMIN_EMAIL and earlier releases may not have.
pub fn as_saved(everyone: Members, typed: Str) -> Text {
  address = unicode.trim(typed)
  (converted, wanted) = (in_ascii(address), mailbox(address))

  // Every account is looked at, so that this takes as long for a member as for a stranger.
  spellings = everyone.list().items.map(it => Text(it.name)).filter(it => mailbox(it) == wanted)

  // Where older data has an account under each spelling, each keeps its own.
  if everyone.by_name(address) is not none { return address }
  if everyone.by_name(converted) is not none { return converted }
  spellings.first() else converted
}
