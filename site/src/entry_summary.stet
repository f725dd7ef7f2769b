// What an answer says, and how old it is.
import locale
import time { Date }
import ../../share/freshness { Standing }
import ../../src/entries { Entry }

pub view EntrySummary(entry: Entry, today: Date) {
  live question = entry.snapshot.question

  <header>
    <hgroup>
      <h2>{@question.label}</h2>
      if not @question.hint.is_blank() { <p>{@question.hint}</p> }
    </hgroup>
    <span class="badge standing is-{entry.status.standing.name}">
      {standing_text(entry.status.standing)}
    </span>
  </header>
  if entry.snapshot.reply is some(reply) {
    <p class="reply" class.muted={reply is :nothing}>{reply.wording()}</p>
  }
  if entry.status.confirmed_on is some(start) and entry.status.expires_on is some(end) {
    if entry.status.standing is :unfit {
      <div class="shelf-life"><small>"Confirmed {locale.date(start)}"</small></div>
    } else {
      <ShelfLifeBar start={start} end={end} today={today}/>
    }
  }
}

pub table standing_text(standing: Standing) -> Str {
  :blank    => "Blank"
  :unfit    => "No longer fits"
  :expired  => "Expired"
  :expiring => "Will expire"
  :fresh    => "Up to date"
}

// The bar fills up as the answer ages.
view ShelfLifeBar(start: Date, end: Date, today: Date) {
  live age = today.day_number() - start.day_number()
  live percent = (100 * @age / (end.day_number() - start.day_number())).clamp(0, 100)
  live verb = if end <= today { "Expired" } else { "Expires" }

  <div class="shelf-life">
    <div class="bar" aria-hidden="true"><span style.width="{@percent}%"></span></div>
    <small>"Confirmed {locale.date(start)}"</small>
    <small>"{@verb} {locale.date(end)}"</small>
  </div>
}
