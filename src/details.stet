// The list of details that the club keeps, which only a secretary may change.
import calls
import unicode
import server/backend { Staff, Tx }
import ../share/questions { Question }
import ./state { Detail, State }

pub data ListedDetail { key id: Text, question: Question }

pub fn in_order(db: State) -> List<ListedDetail> {
  rows = db.details.all().to_list().sorted_by(((_, detail)) => detail.position)
  rows.map(((id, detail)) => ListedDetail { id, question: detail.question })
}

export query list(_: Staff, db: State) -> List<ListedDetail> { in_order(db) }

// Adds a detail at the end of the list, and returns its id.
export mutation add(_: Staff, edit db: State, edit tx: Tx, question: Question) -> Text {
  id = tx.new_id()
  check_label_is_free(db, id, question.label)
  last_position = db.details.all().values().map(detail => detail.position).max() else 0
  db.details.insert(id, Detail { question, position: last_position + 1 })
  id
}

fn check_label_is_free(db: State, id: Str, label: Str) {
  wanted = unicode.name_key(label)
  if in_order(db)
      .any(other => other.id != id and unicode.name_key(other.question.label) == wanted) {
    fail calls.invalid("The club already keeps a detail with that name.", field: "label")
  }
}
