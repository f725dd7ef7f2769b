// A bar for each detail, which shows how the members' answers to it stand.
import ../../share/freshness { Standing }
import ../../src/details { ListedDetail }
import ../../src/outlook { MemberOutlook, Outlook }
import ./entry_summary { standing_text }

const best_first: List<Standing> = [:fresh, :expiring, :expired, :unfit, :blank]

pub view DetailBars(report: Outlook) {
  <div class="detail-bars">
    for detail in report.details { <DetailBar detail={detail} members={report.members}/> }
    <div class="legend row">
      for standing in best_first key standing {
        <small class="is-{standing.name}">{standing_text(standing)}</small>
      }
    </div>
  </div>
}

view DetailBar(detail: ListedDetail, members: List<MemberOutlook>) {
  live standings = members.map(member => {
    member.stale.first_where(it => it.detail_id == detail.id)?.standing else Standing.fresh
  })

  live counts = best_first
    .map(standing => (standing, @standings.count(it => it == standing)))
    .filter(((_, count)) => count > 0)
  live spoken = @counts.map(((standing, count)) => "{standing_text(standing)}: {count}").join(", ")

  <span>{detail.question.label}</span>
  <div class="bar" role="img" aria-label={@spoken}>
    for (standing, count) in @counts key standing {
      <span class="is-{standing.name}" style.flex-grow="{count}">"{count}"</span>
    }
  </div>
}
