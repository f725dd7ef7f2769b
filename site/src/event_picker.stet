// The saved events, as shortcuts to their dates.
import icons { Icon }
import time { Date }
import ../../src/events { ListedEvent, Plan }
import ../../src/status { Period }
import ./event_dates { event_dates }
import ./event_editor { EditEventDialog, NewEventDialog }

// `on.pick` is given none for today.
pub view EventPicker(upcoming: List<ListedEvent>, period: Period, on.pick: Date?) {
  var is_adding = false
  var editing_id: Text? = none

  <div class="row events">
    <button aria-pressed={period.day == period.today} on.click={on.pick(none)}>"Today"</button>
    for listed in upcoming {
      Plan { name, day, until, .. } = listed.plan
      last_day = until else day
      <button class="event" aria-pressed={period.day == last_day} on.click={on.pick(last_day)}>
        "{name} · {event_dates(day, last_day)}"
      </button>
      if period.day == last_day {
        <button class="ghost icon" aria-label="Edit {name}" on.click={@editing_id = listed.id}>
          <Icon name={icons.pencil}/>
        </button>
      }
    }
    <button class="ghost" on.click={@is_adding = true}>
      <Icon name={icons.plus}/>"Add an event"
    </button>
  </div>
  if @is_adding {
    <NewEventDialog day={period.day} on.pick={on.pick(value)} on.close={@is_adding = false}/>
  }
  if upcoming.first_where(it => it.id == @editing_id) is some(listed) {
    <EditEventDialog key={listed.id} listed={listed} on.close={@editing_id = none}/>
  }
}
