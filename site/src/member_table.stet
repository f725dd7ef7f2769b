// Each member, and which of their details will be stale.
import fields
import icons { Icon }
import locale
import extra/data_table { DataTable }
import ../../src/outlook { MemberOutlook, Outlook }
import ../../src/status { Status }
import ./person_link { PersonLink }
import ./remind_button { RemindButton }

// What the table sorts and searches by.
data MemberRow { id: Text, name: Text, count: Int, labels: Text }

MemberRow is fields.Fields

pub view MemberTable(report: Outlook) {
  live by_id = Map.of(report.members, member => (member.id, member))
  live rows = by_name(report.members).map(member => MemberRow {
    id: member.id,
    name: member.name,
    count: member.stale.size,
    labels: member.stale.map(it => it.label).join(" "),
  })

  live columns = [
    data_table.column("name", "Member"),
    data_table.column("count", "Stale", width: 90, cell_class: "wide-only", searchable: false),
    data_table.column("labels", "Details", sortable: false, cell_class: "wrap"),
  ]
  live table = data_table.table(@rows, row => row.id, @columns, default_sort: "-count")

  <DataTable table={@table} label="Members" class="members">
    view buttons() {
      if report.event is some(chosen) {
        <a class="button ghost" href="/events/{chosen.id}/sheet">
          <Icon name={icons.printer}/>"Sheet to print"
        </a>
      }
      <a class="button ghost" href={spreadsheet_link(report.event?.id)} download="">
        <Icon name={icons.download}/>"Spreadsheet"
      </a>
      <RemindButton report={report}/>
    }
    view cell(row, field) {
      member = @by_id.get(row.id) else return
      match field {
        "name" => <PersonLink id={member.id} name={member.name} note={note_about(member)}/>
        "labels" => <StaleDetails stale={member.stale}/>
        else => "{@table.cell_text(row, field)}"
      }
    }
  </DataTable>
}

fn spreadsheet_link(event_id: Text?) -> Href {
  if event_id is some(id) { "/events/{id}/member-details.csv" } else { "/member-details.csv" }
}

fn by_name(take members: List<MemberOutlook>) -> List<MemberOutlook> {
  locale.sort_by(edit members, member => member.name)
  members
}

fn note_about(member: MemberOutlook) -> Text {
  if member.is_invited { return "Invited, but hasn't joined" }
  if member.stale.is_empty() { return "" }
  member.reminded_on.map(day => "Reminded {locale.date(day)}") else ""
}

view StaleDetails(stale: List<Status>) {
  <div class="chips">
    for it in stale {
      <span class="badge standing is-{it.standing.name}"><b>{it.label}</b>" {reason(it)}"</span>
    }
    if stale.is_empty() {
      <span class="badge standing is-fresh">"All up to date"</span>
    }
  </div>
}

fn reason(stale: Status) -> Text {
  if stale.standing is :unfit { return "no longer fits" }
  day = locale.date(stale.expires_on else return "is blank")
  if stale.standing is :expired { return "expired {day}" }
  if stale.is_due { "expires {day}" } else { "expires {day}, too early to ask" }
}
