// One member's answers, which a secretary can read but not change.
import widgets/dialog
import ../../src/records
import ./entry_summary { EntrySummary }
import ./layout { Shell }

view MemberScreen(id: Text) at "/people/{id}" in Shell {
  live member = await Server.records.of_member(id)
  live has_answers = @member.record.entries.any(it => it.snapshot.reply is not none)

  action erase() {
    skip if running

    is_sure = await dialog.confirm(
      "Erase {@member.name}'s answers?",
      detail: "This can't be undone. If they come back, they'll start with a blank form.",
      accept: "Erase",
      is_destructive: true,
    )
    if is_sure { await Server.records.erase(id) }
  }

  <title>{@member.name}</title>
  <header>
    <hgroup>
      <h1>{@member.name}</h1>
      <p>
        "{@member.email} · "
        if @member.has_left { "Has left the club" } else { "Only they can confirm or change these" }
      </p>
    </hgroup>
    if @member.has_left and @has_answers {
      <button class="danger" on.click={erase()}>"Erase their answers"</button>
    }
  </header>
  if @member.record.entries.is_empty() {
    <p class="empty">"The club hasn't listed any details yet."</p>
  }
  <ul class="entries">
    for entry in @member.record.entries key entry.snapshot.id {
      <li class="card entry is-{entry.status.standing.name}">
        <EntrySummary entry={entry} today={@member.record.period.today}/>
      </li>
    }
  </ul>
}
