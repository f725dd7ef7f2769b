// All of a member's details, for when one changes before its shelf life is over.
import ../../src/entries
import ./answer_card { AnswerCard }
import ./layout { Shell }

view MyDetailsScreen() at "/my-details" in Shell {
  live record = await Server.entries.mine()

  <title>"My details"</title>
  <hgroup>
    <h1>"My details"</h1>
    <p>"Moved house, or got a new number? You needn't wait to be asked."</p>
  </hgroup>
  if @record.entries.is_empty() {
    <p class="empty">"The club hasn't listed any details yet."</p>
  }
  <ul class="entries">
    for entry in @record.entries key entry.snapshot.id {
      <AnswerCard entry={entry} today={@record.period.today}/>
    }
  </ul>
}
