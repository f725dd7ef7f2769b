// Reads a list of people to invite, as it's pasted from a spreadsheet or typed.
import calls
import unicode
import ../share/visible
import ./addresses
import ./state { UserName }

pub data Invitee { name: UserName, email: Text }

// Skips blank lines, and refuses the whole list at the first that can't be read.
pub fn parse(lines: Str) -> List<Invitee> {
  var invitees = List<Invitee>()
  for index, line in lines.lines() {
    if line.is_blank() { continue }
    invitee = parse_line(line) else fail calls.invalid(
      "Line {index + 1} needs a name, a comma and an email.",
      field: "lines",
    )

    invitees.push(invitee)
  }

  invitees
}

// The address is last, since a name may have a comma in it.
fn parse_line(line: Str) -> Invitee? {
  with_commas = unicode.trim(line).replace("\t", ",")
  (before, after) = with_commas.cut_last(',')
  if before.has('@') { return none }  // There's no telling which of two addresses is meant.
  email = unicode.trim(try after)
  name = try UserName.of(unicode.trim(before))
  visible.check_name(name) catch _ { return none }
  if not addresses.is_usable(email) { return none }
  Invitee { name, email }
}
