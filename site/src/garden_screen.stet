// A grower's own offers, past and present.
import icons { Icon }
import locale
import extra/data_table
import ../../src/garden { Harvest }
import ./layout { Shell }
import ./listing_parts { Picture, StatusBadge }

view GardenScreen() at "/garden" in Shell {
  live harvests = await Server.garden.mine()

  <title>"My garden"</title>
  <main class="flow">
    <header>
      <h1>"My garden"</h1>
      <a class="button primary" href="/post"><Icon name={icons.plus}/>"Post a glut"</a>
    </header>
    if @harvests.is_empty() {
      <div class="empty">
        <Picture crop={:zucchini}/>
        <h2>"You haven't offered anything yet"</h2>
        <p>"When you've grown more than you can eat, post it, and it will be listed here."</p>
      </div>
    } else {
      <dl class="stats">
        <div>
          <dt>"Offers to close"</dt><dd>{@harvests.count(it => it.status is :open | :overdue)}</dd>
        </div>
        <div><dt>"Pickups to go"</dt><dd>{@harvests.sum(it => it.pickups_to_go)}</dd></div>
        <div><dt>"Pieces given"</dt><dd>{@harvests.sum(it => it.pieces_collected)}</dd></div>
      </dl>
      <HarvestTable harvests={@harvests}/>
    }
  </main>
}

view HarvestTable(harvests: List<Harvest>) {
  live columns = [
    data_table.column("produce", "Produce", cell_class: "wrap"),
    data_table.column("status", "Status"),
    data_table.column("day", "Pickup day"),
    data_table.column("pile", "Pile"),
    data_table.column("requests", "Requests"),
    data_table.column("pickups_to_go", "Pickups to go"),
    data_table.column("pieces_collected", "Pieces given"),
  ]
  live table = data_table.table(harvests, harvest => harvest.id, @columns)

  <data_table.Table table={@table} label="Your offers">
    view cell(harvest, field) {
      match field {
        "produce" => <a class="row-link" href="/offers/{harvest.id}">
          <Picture crop={harvest.crop}/>{harvest.produce}
        </a>
        "status" => <StatusBadge status={harvest.status}/>
        "day" => "{locale.date(harvest.day)}"
        else => "{@table.cell_text(harvest, field)}"
      }
    }
  </data_table.Table>
  <data_table.Footer table={@table}/>
}
