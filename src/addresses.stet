// The email addresses that accounts go by.
import smtp
import unicode
import server/account
import server/members { Members }

// Whether an account can have this address, and its invitation can be mailed.
pub fn is_usable(address: Str) -> Bool {
  account.is_email(address) and smtp.Address.parse_international(address) is not none
}

// Returns an address as its account would spell it. A domain is saved in ASCII, as in
// zoe@xn--mller-kva.example for zoe@müller.example, though an older account's may not be.
pub fn as_saved(everyone: Members, typed: Str) -> Text {
  address = unicode.trim(typed)
  if everyone.by_name(address) is not none { return address }
  in_ascii = smtp.Address.parse_international(address)?.with_ascii_domain() else return address
  in_ascii.as_str()
}
