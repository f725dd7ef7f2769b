// Where a secretary picks a date or an event, and sees whose details will be stale by then.
import locale
import time { Date }
import ../../src/events
import ../../src/outlook { Outlook }
import ./detail_bars { DetailBars }
import ./event_picker { EventPicker }
import ./layout { Shell }
import ./member_table { MemberTable }

view OverviewScreen(edit day: Date? = none, edit event_id: Text? = none) at "/overview" in Shell {
  live report = await Server.outlook.on_day(@day, event_id: @event_id)
  live upcoming = await Server.events.list()
  live period = @report.period

  <title>"Overview"</title>
  <header>
    <hgroup>
      <h1>
        if @report.event is some(chosen) {
          "Whose details will be stale for {chosen.name}?"
        } else if @period.day == @period.today {
          "Whose details are stale today?"
        } else {
          "Whose details will be stale by {locale.date(@period.day)}?"
        }
      </h1>
      <p>
        if @report.event is none {
          "Enter a date or choose an event, to see what will need checking by then."
        } else {
          "Those going and the details needed, as they'll stand on {locale.date(@period.day)}."
        }
      </p>
    </hgroup>
    <label class="event-date">
      "Whole club on" <input type="date" value={edit @day} on.input={@event_id = none}/>
    </label>
  </header>
  <EventPicker
    upcoming={@upcoming}
    period={@period}
    chosen_id={@report.event?.id}
    on.pick={(@day, @event_id) = (none, value)}
  />
  if @day is some(chosen) and chosen < @period.today {
    <p class="alert warning">"That date has passed, so this shows today."</p>
  }
  if @event_id is some(id) and @report.event is none and not @upcoming.any(it => it.id == id) {
    <p class="alert warning">
      "That event is over or has been removed, so this shows the whole club."
    </p>
  }
  if @report.details.is_empty() and @report.event is none {
    <div class="empty">
      <p>"There's nothing to go stale yet."</p>
      <a class="button primary" href="/setup">"List the details that you keep"</a>
    </div>
  } else {
    <div class="card summary">
      <Totals report={@report}/>
      <DetailBars report={@report}/>
    </div>
    <MemberTable report={@report}/>
  }
}

view Totals(report: Outlook) {
  live stale = report.members.count(member => not member.stale.is_empty())
  live already =
    report.members.count(member => member.stale.any(it => it.standing is not :expiring))

  <div class="totals">
    <p>
      <strong class.success={@stale == 0}>"{@stale}"</strong>" of {report.members.size} to chase"
    </p>
    if report.period.day != report.period.today {
      <p class="muted">"{@already} already, and {@stale - @already} more by then"</p>
    }
    <p class="muted">"{report.members.size - @stale} fully up to date"</p>
  </div>
}
