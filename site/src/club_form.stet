// The club's own settings.
import editing { Draft }
import widgets/combobox { Option }
import widgets/toasts
import ../../src/club { Settings }
import ./layout { Field }

fn zone_option(name: Str) -> Option { Option { value: name, label: name } }

pub view ClubForm(saved: Settings) {
  var draft = Draft.of(saved)
  var search = ""
  live zones = Server.club.time_zones(@search)

  <form
    class="card"
    edits={edit @draft}
    key={1}
    on.submit={
      await Server.club.update(form)
      toasts.show("The club's settings are saved.", kind: :success)
    }
  >
    <h2>"The club"</h2>
    <Field label="Club name" value={edit @draft.name} required/>
    <div>
      <label>
        "Time zone"
        <combobox.SelectField
          placeholder="UTC, or type a city"
          value={edit @draft.time_zone}
          options={@zones?.map(name => zone_option(name))}
          saved={saved.time_zone.map(name => zone_option(name))}
          on.search={@search = value}
        />
      </label>
      <small class="muted">"Answers expire at midnight there."</small>
    </div>
    <div>
      <label>
        <input type="checkbox" role="switch" checked={edit @draft.reminds_automatically}/>
        "Send reminders automatically"
      </label>
      <small class="muted">"Anyone with a detail to check is emailed every two weeks."</small>
    </div>
    <footer><button>"Save club"</button></footer>
  </form>
}
