// Where a secretary picks a date, and sees whose details will be stale by then.
import locale
import time { Date }
import ../../src/events
import ../../src/outlook { Outlook }
import ./detail_bars { DetailBars }
import ./event_picker { EventPicker }
import ./layout { Shell }
import ./member_table { MemberTable }

view OverviewScreen(edit day: Date? = none) at "/overview" in Shell {
  live report = await Server.outlook.on_day(@day)
  live upcoming = await Server.events.list()
  live period = @report.period

  <title>"Overview"</title>
  <header>
    <hgroup>
      <h1>
        if @period.day == @period.today {
          "Whose details are stale today?"
        } else {
          "Whose details will be stale by {locale.date(@period.day)}?"
        }
      </h1>
      <p>"Enter a coming event's date, to see what will need checking by then."</p>
    </hgroup>
    <label class="event-date">"Event date" <input type="date" value={edit @day}/></label>
  </header>
  <EventPicker upcoming={@upcoming} period={@period} on.pick={@day = value}/>
  if @day is some(chosen) and chosen < @period.today {
    <p class="alert warning">"That date has passed, so this shows today."</p>
  }
  if @report.details.is_empty() {
    <div class="empty">
      <p>"There's nothing to go stale yet."</p>
      <a class="button primary" href="/setup">"List the details that you keep"</a>
    </div>
  } else {
    <div class="card summary">
      <Totals report={@report}/>
      <DetailBars report={@report}/>
    </div>
    <MemberTable report={@report}/>
  }
}

view Totals(report: Outlook) {
  live stale = report.members.count(member => not member.stale.is_empty())
  live already =
    report.members.count(member => member.stale.any(it => it.standing is not :expiring))

  <div class="totals">
    <p>
      <strong class.success={@stale == 0}>"{@stale}"</strong>" of {report.members.size} to chase"
    </p>
    if report.period.day != report.period.today {
      <p class="muted">"{@already} already, and {@stale - @already} more by then"</p>
    }
    <p class="muted">"{report.members.size - @stale} fully up to date"</p>
  </div>
}
