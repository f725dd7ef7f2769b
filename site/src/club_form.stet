// The club's own settings.
import editing { Draft }
import widgets/combobox { Option }
import widgets/toasts
import ../../src/club { Settings }
import ./layout { Field }

fn zone_option(name: Str) -> Option { Option { value: name, label: name } }

pub view ClubForm(saved: Settings) {
  var draft = Draft.of(saved)
  var search = ""
  live zones = Server.club.time_zones(@search)

  <form
    class="card"
    edits={edit @draft}
    key={1}
    on.submit={
      await Server.club.update(form)
      toasts.show("The club's settings are saved.", kind: :success)
    }
  >
    <hgroup>
      <h2>"The club"</h2>
      <p>"Answers are dated, and expire at midnight, in the club's time zone."</p>
    </hgroup>
    <div class="columns">
      <Field label="Club name" value={edit @draft.name} required/>
      <label>
        "Time zone"
        <combobox.SelectField
          placeholder="UTC, until you search for a city"
          value={edit @draft.time_zone}
          options={@zones?.map(name => zone_option(name))}
          saved={saved.time_zone.map(name => zone_option(name))}
          on.search={@search = value}
        />
      </label>
    </div>
    <footer><button>"Save club"</button></footer>
  </form>
}
