// The short form, which holds only the details that a member has to look at.
import icons { Icon }
import locale
import time { Date }
import ../../src/account
import ../../src/entries { Record }
import ../../src/events { EarlyCheck, Heading }
import ./answer_card { AnswerCard }
import ./event_dates { event_dates }
import ./layout { Shell }

view FormScreen() at "/" in Shell {
  live record = await Server.entries.mine()
  live early_checks = await Server.events.my_early_checks()

  <OrdinaryForm record={@record} early_checks={@early_checks}/>
}

view EventFormScreen(id: Text) at "/events/{id}" in Shell {
  live for_event = await Server.entries.mine_for_event(id)
  live record = await Server.entries.mine()
  live early_checks = await Server.events.my_early_checks()

  if @for_event is some(found) {
    Heading { name, first_day, last_day, .. } = found.event
    <title>{name}</title>
    <div class="stack short-form">
      <p class="event-name">
        <Icon name={icons.calendar_clock}/>"{name} · {event_dates(first_day, last_day)}"
      </p>
      <ShortForm record={found.record} reason={early_reason(last_day)} event_name={name}/>
      <PrivacyNote/>
    </div>
  } else {
    <OrdinaryForm record={@record} early_checks={@early_checks}/>
  }
}

view OrdinaryForm(record: Record, early_checks: List<EarlyCheck>) {
  <title>"To check"</title>
  <div class="stack short-form">
    <ShortForm
      record={record}
      reason="These are blank, no longer fit, or have grown too old to trust."
    />
    for offer in early_checks key offer.event.id { <EarlyCheckOffer offer={offer}/> }
    <PrivacyNote/>
  </div>
}

view EarlyFormScreen(day: Date) at "/before/{day}" in Shell {
  live record = await Server.entries.mine_before(day)
  live reason = early_reason(@record.period.day)

  <title>"Early check"</title>
  <div class="stack short-form"><ShortForm record={@record} reason={@reason}/><PrivacyNote/></div>
}

fn early_reason(day: Date) -> Text {
  "These are blank, no longer fit, or would be too old by {locale.date(day, :long)}."
}

view EarlyCheckOffer(offer: EarlyCheck) {
  live heading = offer.event

  <aside class="early-check is-expiring">
    <Icon name={icons.calendar_clock}/>
    <div>
      <strong>"{@heading.name} · {event_dates(@heading.first_day, @heading.last_day)}"</strong>
      <small>"{offer.count.with_noun("detail", "details")} to confirm before then."</small>
    </div>
    <a
      class="button primary"
      href="/events/{@heading.id}"
      aria-label="Check early for {@heading.name}"
    >
      "Check early"
    </a>
  </aside>
}

view ShortForm(record: Record, reason: Str, event_name: Text? = none) {
  // A card stays once it's done, so that the next one's button doesn't slide under the pointer.
  var first_asked = record.entries.filter(it => it.status.is_due).map(it => it.snapshot.id)
  live shown = record.entries.filter(it => it.status.is_due or @first_asked.has(it.snapshot.id))
  live left = @shown.count(it => it.status.is_due)

  if @left == 0 {
    <AllDone record={record} has_answered={not @shown.is_empty()} event_name={event_name}/>
  } else {
    <hgroup>
      <h1>"{@left.with_noun("detail", "details")} to check"</h1>
      <p>"{reason} Confirm or correct each one."</p>
    </hgroup>
  }
  <ul class="entries">
    for entry in @shown key entry.snapshot.id {
      <AnswerCard entry={entry} today={record.period.today}/>
    }
  </ul>
  if not @shown.is_empty() {
    <p class="progress" class.success={@left == 0} role="status">
      "{@shown.size - @left} of {@shown.size} done"
    </p>
  }
}

view PrivacyNote() {
  <p class="privacy muted">
    <Icon name={icons.lock}/>"Only you and the club's secretaries can see your answers."
  </p>
}

view AllDone(record: Record, has_answered: Bool, event_name: Text?) {
  live me = Server.account.me()

  <div class="all-done">
    <span class="seal"><Icon name={icons.check}/></span>
    <h1>
      if has_answered { "All done. Thank you!" } else { "You're up to date" }
    </h1>
    // An event's record leaves out other details, so it can't tell when the next check is.
    if event_name is some(name) {
      <p>"For now, there's nothing more to check for {name}."</p>
      <a class="button" href="/my-details">"See all my details"</a>
    } else if record.entries.filter_map(it => it.status.expires_on).min() is some(day) {
      <p>"Your next check is on {locale.date(day, :long)}."</p>
      <a class="button" href="/my-details">"See all my details"</a>
    } else {
      <p>"The club hasn't listed any details yet."</p>
      if @me?.is_secretary == true {
        <a class="button primary" href="/setup">"Set up the club"</a>
      }
    }
  </div>
}
