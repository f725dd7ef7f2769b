// The list of details that the club keeps, which only a secretary may change.
import calls { Edit, Seen }
import unicode
import server/backend { Staff, Tx }
import ../share/questions { Question }
import ../share/selection { Selection }
import ../share/visible
import ./state { Detail, State }
import ./events

pub data ListedDetail { key id: Text, question: Question }

pub fn in_order(db: State) -> List<ListedDetail> {
  // It has each detail that the club keeps, and no others.
  claim result.size == db.details.size()
  claim every it in result { db.details.row(it.id)?.question == it.question }
  claim every id: Text {
    db.details.row(id) is none or any it in result { it.id == id }
  }

  rows = db.details.all().to_list().sorted_by(((_, detail)) => detail.position)
  rows.map(((id, detail)) => ListedDetail { id, question: detail.question })
}

pub fn needed(db: State, needs: Selection) -> List<ListedDetail> {
  // It has each of the club's details that's needed, and no others.
  claim result.size == db.details.entries().count(((id, _)) => needs.has(id))
  claim every it in result {
    needs.has(it.id) and db.details.row(it.id)?.question == it.question
  }

  claim every id: Text {
    db.details.row(id) is none or not needs.has(id) or any it in result { it.id == id }
  }

  in_order(db).filter(it => needs.has(it.id))
}

export query list(_: Staff, db: State) -> List<ListedDetail> { in_order(db) }

// Adds a detail at the end of the list, and returns its id.
export mutation add(_: Staff, edit db: State, edit tx: Tx, question: Question) -> Text {
  id = tx.new_id()
  check_label(db, id, question.label)
  last_position = db.details.all().values().map(detail => detail.position).max() else 0
  db.details.insert(id, Detail { question, position: last_position + 1 })
  id
}

// Answers keep their wording and their dates, and are judged by the new question at once.
export mutation update(_: Staff, edit db: State, id: Text, change: Edit<Question>) -> Question {
  saved = find(db, id)
  question = change.over(saved.question)
  check_label(db, id, question.label)
  db.details.put(id, Detail { ..saved, question })
  question
}

// Puts a detail just before another, or at the end if `before` is none or has been removed.
export mutation move(_: Staff, edit db: State, id: Text, before: Text?) {
  _ = find(db, id)
  var ids = in_order(db).map(detail => detail.id).filter(other => other != id)
  ids.insert(ids.find_where(other => other == before) else ids.size, id)
  for position, other in ids {
    invariant every key: Text {
      (db.details.row(key) is none) == ((old db.details).row(key) is none)
    }

    _ = db.details.update(other, detail => { detail.position = position })
  }
}

// The club has no more use for the answers, so they go too.
export mutation remove(_: Staff, edit db: State, seen: Seen<ListedDetail>) {
  id = seen.value.id
  saved = db.details.get(id) else return
  seen.check_unchanged(ListedDetail { id, question: saved.question })
  db.details.remove(id)
  events.drop_from_lists(edit db.events, id)
  keys = db.answers.all().keys()
  for done, key in keys {
    invariant every other: (Text, Text) {
      db.answers.row(other)
        == if other.1 == id and keys[..done].has(other) {
          none
        } else {
          (old db.answers).row(other)
        }
    }

    if key.1 == id { db.answers.remove(key) }
  }
}

pub fn find(db: State, id: Str) -> Detail {
  db.details.get(id) else fail calls.not_found("The club no longer keeps that detail.")
}

fn check_label(db: State, id: Str, label: Str) {
  visible.check_name(label, was: db.details.get(id)?.question.label, field: "label")
  wanted = label_key(label)
  if in_order(db).any(other => other.id != id and label_key(other.question.label) == wanted) {
    fail calls.invalid("The club already keeps a detail with that name.", field: "label")
  }
}

fn label_key(label: Str) -> Text { unicode.name_key(visible.part(label)) }
