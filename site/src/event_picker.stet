// The saved events, as shortcuts to their dates.
import calls
import editing { Draft }
import icons { Icon }
import locale
import time { Date }
import widgets/dialog
import ../../src/events { ListedEvent, Plan }
import ../../src/status { Period }
import ./event_dates { event_dates }
import ./layout { Field }

// `on.pick` is given none for today.
pub view EventPicker(upcoming: List<ListedEvent>, period: Period, on.pick: Date?) {
  var is_adding = false
  var editing_id: Text? = none

  <div class="row events">
    <button aria-pressed={period.day == period.today} on.click={on.pick(none)}>"Today"</button>
    for listed in upcoming {
      Plan { name, day, until } = listed.plan
      last_day = until else day
      <button class="event" aria-pressed={period.day == last_day} on.click={on.pick(last_day)}>
        "{name} · {event_dates(day, last_day)}"
      </button>
      if period.day == last_day {
        <button class="ghost icon" aria-label="Edit {name}" on.click={@editing_id = listed.id}>
          <Icon name={icons.pencil}/>
        </button>
      }
    }
    <button class="ghost" on.click={@is_adding = true}>
      <Icon name={icons.plus}/>"Add an event"
    </button>
  </div>
  if @is_adding {
    <NewEventDialog day={period.day} on.pick={on.pick(value)} on.close={@is_adding = false}/>
  }
  if upcoming.first_where(it => it.id == @editing_id) is some(listed) {
    <EditEventDialog listed={listed} on.close={@editing_id = none}/>
  }
}

view NewEventDialog(day: Date, on.pick: Date, on.close) {
  action add(plan: Plan) {
    skip if running

    await Server.events.add(plan)
    await on.pick(plan.until else plan.day)
    await on.close()
  }

  <dialog.Dialog aria-label="New event" on.close={on.close()}>
    <form on.submit={add(form)}>
      <hgroup>
        <h2>"New event"</h2>
        <p>"Members whose details would run out before it are offered an early check."</p>
      </hgroup>
      <Field label="Name" name="name" required autofocus autocomplete="off"/>
      <Field label="Date" name="day" type="date" value="{day}" required/>
      <Field label="Last day (optional)" name="until" type="date"/>
      <footer>
        <button type="button" on.click={on.close()}>"Cancel"</button>
        <button class="primary">"Save event"</button>
      </footer>
    </form>
  </dialog.Dialog>
}

view EditEventDialog(listed: ListedEvent, on.close) {
  var draft = Draft.of(listed.plan)
  live decision = calls.deciding_on(listed)

  <dialog.Dialog aria-label="Edit event" on.close={on.close()}>
    <form
      edits={edit @draft}
      key={listed.id}
      on.submit={
        await Server.events.update(listed.id, form)
        on.close()
      }
    >
      <h2>"Edit event"</h2>
      <Field label="Name" value={edit @draft.name} required autofocus/>
      <Field label="Date" type="date" value={edit @draft.day} required/>
      <Field label="Last day (optional)" type="date" value={edit @draft.until}/>
      <footer>
        <button
          type="button"
          class="ghost danger"
          on.click={await Server.events.remove(@decision.seen)}
        >
          "Remove event"
        </button>
        <button type="button" on.click={on.close()}>"Cancel"</button>
        <button class="primary">"Save event"</button>
      </footer>
    </form>
  </dialog.Dialog>
}
