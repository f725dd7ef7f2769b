// The dialog that plans an event or edits one.
import calls
import editing { Draft }
import locale
import text_search
import time { Date }
import widgets/combobox { Option }
import widgets/dialog
import ../../share/selection { Pick, Selection }
import ../../src/details
import ../../src/events { ListedEvent, Plan }
import ../../src/people
import ./layout { Field }

pub view NewEventDialog(day: Date, on.pick: Text, on.close) {
  var draft = Draft<Plan>.blank().preset((edit new) => new.day.set(day))

  action add(plan: Plan) {
    skip if running

    id = await Server.events.add(plan)
    await on.pick(id)
    await on.close()
  }

  <dialog.Dialog class="event-editor" aria-label="New event" on.close={on.close()}>
    <form edits={edit @draft} key={1} on.submit={add(form)}>
      <hgroup>
        <h2>"New event"</h2>
        <p>"Those going are offered an early check of any needed detail that would run out."</p>
      </hgroup>
      <PlanFields plan={edit @draft}/>
      <footer>
        <button type="button" on.click={on.close()}>"Cancel"</button>
        <button class="primary">"Save event"</button>
      </footer>
    </form>
  </dialog.Dialog>
}

pub view EditEventDialog(listed: ListedEvent, on.close) {
  var draft = Draft.of(listed.plan)
  live decision = calls.deciding_on(listed)
  var last_seen = listed.plan

  task follow_lists {
    restart on listed.plan

    give_way(edit @draft.going, @last_seen.going, listed.plan.going)
    give_way(edit @draft.needs, @last_seen.needs, listed.plan.needs)
    @last_seen = listed.plan
  }

  action remove() {
    skip if running

    is_sure = await dialog.confirm(
      "Remove “{listed.plan.name}”?",
      detail: "Who's going and what it needs will be lost. Members' answers stay.",
      accept: "Yes, remove it",
      decline: "Keep it",
      is_destructive: true,
    )
    if is_sure { await Server.events.remove(@decision.seen) }
  }

  <dialog.Dialog class="event-editor" aria-label="Edit event" on.close={on.close()}>
    <form
      edits={edit @draft}
      key={listed.id}
      on.submit={
        await Server.events.update(listed.id, form)
        on.close()
      }
    >
      <h2>"Edit event"</h2>
      <PlanFields plan={edit @draft}/>
      <footer>
        <button type="button" class="ghost danger" on.click={remove()}>"Remove event"</button>
        <button type="button" on.click={on.close()}>"Cancel"</button>
        <button class="primary">"Save event"</button>
      </footer>
    </form>
  </dialog.Dialog>
}

// The form merges two changes to a chosen list by itself. For any other clash it would offer "Keep
// mine", which would replace a list that this secretary hasn't seen, so the saved one is put back.
fn give_way(edit mine: Draft<Selection>, earlier: Selection, saved: Selection) {
  can_merge = mine.chosen.is_on() and earlier is :chosen(_) and saved is :chosen(_)
  if saved != earlier and not can_merge { mine.set(saved) }
}

view PlanFields(edit plan: Draft<Plan>) {
  live everyone = Server.people.list()
  live kept = Server.details.list()

  <Field label="Name" value={edit @plan.name} required autofocus autocomplete="off"/>
  <div class="columns">
    <Field label="Date" type="date" value={edit @plan.day} required/>
    <Field label="Last day (optional)" type="date" value={edit @plan.until}/>
  </div>
  <label>
    "Who's going"
    <select value={edit @plan.going}>
      <option value="whole">"The whole club"</option>
      <option value="chosen">"Chosen people"</option>
    </select>
  </label>
  if @plan.going.chosen.is_on() and @everyone is some(everyone) {
    <PickList
      label="Find people"
      picks={edit @plan.going.chosen}
      candidates={people_to_pick(everyone)}
    />
  }
  <label>
    "What it needs"
    <select value={edit @plan.needs}>
      <option value="whole">"Every detail"</option>
      <option value="chosen">"Chosen details"</option>
    </select>
  </label>
  if @plan.needs.chosen.is_on() and @kept is some(kept) {
    <PickList
      label="Find details"
      picks={edit @plan.needs.chosen}
      candidates={kept.map(it => Candidate { id: it.id, name: it.question.label })}
    />
  }
}

// A person or a detail. `note` tells apart two people who have the same name.
data Candidate { id: Text, name: Text, note: Text = "", has_left: Bool = false }

fn people_to_pick(take everyone: List<people.Person>) -> List<Candidate> {
  locale.sort_by(edit everyone, it => it.name)
  everyone.map(it => Candidate {
    id: it.id,
    name: it.name,
    note: it.email,
    has_left: it.access.is_disabled,
  })
}

fn Candidate.option(self) -> Option {
  Option { value: @id, label: if @has_left { "{@name} (has left)" } else { @name } }
}

view PickList(label: Str, edit picks: Draft<List<Pick>>, candidates: List<Candidate>) {
  var search = ""
  live by_id = Map.of(candidates, it => (it.id, it))
  live found = candidates.filter(it => not it.has_left and text_search.contains(it.name, @search))

  // Another secretary's pick may arrive before its name does, and mustn't be lost.
  live chosen = (@picks.value() else []).map(pick => {
    @by_id.get(pick.id)?.option() else Option { value: pick.id, label: "Not listed" }
  })

  <div form-part={edit @picks}>
    <combobox.MultiSelect
      aria-label={label}
      placeholder={label}
      chosen={@chosen}
      options={@found.map(it => it.option())}
      on.search={@search = value}
      on.change={@picks.set(value.map(option => Pick { id: option.value }))}
    >
      view row(option) {
        {option.label}" "<small class="muted">{@by_id.get(option.value)?.note else ""}</small>
      }
    </combobox.MultiSelect>
  </div>
}
