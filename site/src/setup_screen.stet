// Where a secretary lists the details that the club keeps, and names the club.
import calls
import icons { Icon }
import extra/sortable { Sortable }
import widgets/dialog
import ../../share/questions { shelf_life_text }
import ../../src/details { ListedDetail }
import ./club_form { ClubForm }
import ./detail_editor { EditDetailDialog, NewDetailDialog }
import ./layout { Shell }
import ./suggestions { suggestions }
import ../../src/club

view SetupScreen() at "/setup" in Shell {
  live listed = await Server.details.list()
  live club = await Server.club.settings()
  var is_adding = false
  var editing_id: Text? = none

  <title>"Setup"</title>
  <header>
    <hgroup>
      <h1>"Details we keep"</h1>
      <p>"Give each one a shelf life. Members are asked again only when theirs runs out."</p>
    </hgroup>
    <button class="primary" on.click={@is_adding = true}>
      <Icon name={icons.plus}/>"Add a detail"
    </button>
  </header>
  <div class="with-aside">
    <div class="stack">
      if @listed.is_empty() {
        <p class="empty">
          "The club keeps no details yet. Add your own, or start from a suggestion."
        </p>
      } else {
        <DetailList listed={@listed} on.edit={@editing_id = value}/>
      }
      <Suggestions listed={@listed}/>
    </div>
    <ClubForm saved={@club}/>
  </div>

  if @is_adding { <NewDetailDialog on.close={@is_adding = false}/> }
  if @listed.first_where(it => it.id == @editing_id) is some(detail) {
    <EditDetailDialog detail={detail} on.close={@editing_id = none}/>
  }
}

view DetailList(listed: List<ListedDetail>, on.edit: Text) {
  // A dropped row stays in its new place while the move is being saved.
  live arranged = {
    var rows = copy listed
    for call in Server.details.move.pending {
      row = rows.remove(rows.find_where(it => it.id == call.args.id) else continue)
      rows.insert(rows.find_where(it => it.id == call.args.before) else rows.size, row)
    }

    rows
  }

  <Sortable
    items={@arranged}
    id={detail => detail.id}
    name={detail => detail.question.label}
    label="Details"
    by_handle_only
    on.move={Server.details.move(value.id, value.before)}
  >
    view row(detail) {
      <DetailRow detail={detail} on.edit={on.edit(detail.id)}/>
    }
  </Sortable>
}

view DetailRow(detail: ListedDetail, on.edit) {
  live label = detail.question.label
  live decision = calls.deciding_on(detail)

  action remove() {
    skip if running

    is_sure = await dialog.confirm(
      "Stop keeping “{@label}”?",
      detail: "Every member's answer to it will be erased. This can't be undone.",
      accept: "Remove and erase",
      is_destructive: true,
    )
    if is_sure { await Server.details.remove(@decision.seen) }
  }

  <div class="detail">
    <div>
      <strong>{@label}</strong><small class="muted wide-only">{detail.question.hint}</small>
    </div>
    <span class="badge primary">
      <Icon name={icons.hourglass}/>{shelf_life_text(detail.question.shelf_life)}
    </span>
    <button class="ghost icon" aria-label="Edit {@label}" on.click={on.edit()}>
      <Icon name={icons.pencil}/>
    </button>
    <button class="ghost icon" aria-label="Remove {@label}" on.click={remove()}>
      <Icon name={icons.trash_2}/>
    </button>
  </div>
}

view Suggestions(listed: List<ListedDetail>) {
  live unused = suggestions.filter(it => not listed.any(kept => kept.question.label == it.label))

  if not @unused.is_empty() {
    <div class="row">
      <span class="muted">"Suggestions"</span>
      for question in @unused key question.label {
        <button
          class="small"
          aria-label="Add {question.label}"
          on.click={_ = await Server.details.add(question)}
        >
          <Icon name={icons.plus}/>"{question.label} · {shelf_life_text(question.shelf_life)}"
        </button>
      }
    </div>
  }
}
