// The coming events, each of which has an overview of its own.
import icons { Icon }
import ../../src/events { ListedEvent, Plan }
import ../../src/status { Period }
import ./event_dates { event_dates }
import ./event_editor { EditEventDialog, NewEventDialog }

// `on.pick` is given an event's id, or none for today.
pub view EventPicker(
  upcoming: List<ListedEvent>,
  period: Period,
  chosen_id: Text?,
  on.pick: Text?,
) {
  var is_adding = false
  var editing_id: Text? = none

  <div class="row events">
    <button
      aria-pressed={chosen_id is none and period.day == period.today}
      on.click={on.pick(none)}
    >
      "Today"
    </button>
    for listed in upcoming {
      Plan { name, day, until, .. } = listed.plan
      <button class="event" aria-pressed={listed.id == chosen_id} on.click={on.pick(listed.id)}>
        "{name} · {event_dates(day, until else day)}"
      </button>
      if listed.id == chosen_id {
        <button class="ghost icon" aria-label="Edit {name}" on.click={@editing_id = listed.id}>
          <Icon name={icons.pencil}/>
        </button>
      }
    }
    <button class="ghost" on.click={@is_adding = true}>
      <Icon name={icons.plus}/>"Add an event"
    </button>
  </div>
  if @is_adding {
    <NewEventDialog day={period.day} on.pick={on.pick(value)} on.close={@is_adding = false}/>
  }
  if upcoming.first_where(it => it.id == @editing_id) is some(listed) {
    <EditEventDialog key={listed.id} listed={listed} on.close={@editing_id = none}/>
  }
}
