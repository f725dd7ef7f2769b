// Emails the members who have something to check by the overview's date, or for its event.
import icons { Icon }
import widgets/dialog
import widgets/toasts
import ../../src/outlook { Outlook }
import ../../src/reminders

pub view RemindButton(report: Outlook) {
  live count = report.members.count(member => member.may_remind)
  live recipients = @count.with_noun("member", "members")

  action remind() {
    skip if running

    // If the event goes while they're being asked, the report becomes the whole club's.
    event_id = copy report.event?.id
    is_sure = await dialog.confirm(
      "Email {@recipients}?",
      detail: "Each gets a link to their own form. Anyone who was reminded today is left out.",
      accept: "Send reminders",
    )
    if not is_sure { return }
    sent = await Server.reminders.send(report.period.day, event_id: event_id)
    toasts.show("Sending {sent.with_noun("reminder", "reminders")}.", kind: :success)
  }

  <button class="primary" disabled={@count == 0} on.click={remind()}>
    <Icon name={icons.mail}/>
    if @count == 0 { "Nobody to remind" } else { "Remind {@recipients}" }
  </button>
}
