// Where a secretary lists the details that the club keeps.
import ../../share/questions { shelf_life_text }
import ../../src/details
import ./layout { Shell }

view DetailsScreen() at "/details" in Shell {
  live listed = await Server.details.list()

  <title>"Setup"</title>
  <h1>"Details we keep"</h1>
  <ul class="list">
    for detail in @listed {
      <li class="detail">
        <strong>{detail.question.label}</strong>
        <span class="badge">{shelf_life_text(detail.question.shelf_life)}</span>
      </li>
    }
  </ul>
}
