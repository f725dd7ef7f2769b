// Who is going to an event, or which details it needs.

// The key lets a form keep two secretaries' changes to one list, where otherwise one would replace
// the other.
pub data Pick { key id: Text }

// `whole` includes whatever is added later.
pub type Selection = whole | chosen(List<Pick>)

pub fn Selection.has(self, id: Str) -> Bool {
  claim result == (self is :whole or (self is :chosen(listed) and any it in listed { it.id == id }))

  :chosen(picks) = self else return true
  picks.any(pick => pick.id == id)
}

// Leaves on a chosen list only the ids that pass, once each.
pub fn Selection.retain(edit self, is_kept: fn(Str) -> Bool) {
  var seen = Set<Text>()
  if edit self is :chosen(picks) { picks.retain(pick => is_kept(pick.id) and seen.add(pick.id)) }
}
