// Inviting one person, or a whole list.
import widgets/dialog
import widgets/toasts
import ../../src/people
import ../../src/roles { Role }
import ./email_field { EmailField }
import ./layout { Field }

pub table role_title(role: Role) -> Str {
  :member    => "Member"
  :secretary => "Secretary"
  :admin     => "Admin"
}

pub view InviteForm(is_admin: Bool) {
  var is_pasting = false

  <div id="invite">
    <form
      class="card"
      on.submit={
        await Server.people.invite(form)
        form.reset()
        toasts.show("The invitation is on its way.", kind: :success)
      }
    >
      <h2>"Invite someone"</h2>
      <Field label="Their name" name="name" required autocomplete="off"/>
      <EmailField label="Their email" autocomplete="off" data-never-store=""/>
      <label>
        "Their role"
        <select name="role">
          for role in Role.all.filter(it => is_admin or it is :member) key role {
            <option value={role}>{role_title(role)}</option>
          }
        </select>
      </label>
      if is_admin {
        <small class="muted">
          "A secretary can read everyone's answers. An admin can also change roles, even yours."
        </small>
      }
      <footer>
        <button type="button" class="ghost" on.click={@is_pasting = true}>"Paste a list"</button>
        <button class="primary">"Invite"</button>
      </footer>
    </form>
    if @is_pasting { <InviteListDialog on.close={@is_pasting = false}/> }
  </div>
}

view InviteListDialog(on.close) {
  <dialog.Dialog aria-label="Invite a list" on.close={on.close()}>
    <form
      on.submit={
        count = await Server.people.invite_list(form)
        toasts.show("Invited {count.with_noun("new member", "new members")}.", kind: :success)
        on.close()
      }
    >
      <hgroup>
        <h2>"Invite a list"</h2>
        <p>"Two columns from a spreadsheet will do. Anyone who's here already is skipped."</p>
      </hgroup>
      <div>
        <label>
          "A name and an email on each line"
          <textarea name="lines" placeholder="Ann Lee, ann@example.com" required></textarea>
        </label>
      </div>
      <footer>
        <button type="button" on.click={on.close()}>"Cancel"</button>
        <button class="primary">"Invite them all"</button>
      </footer>
    </form>
  </dialog.Dialog>
}
