// The cases that have closed, newest first.
import avatar { Avatar }
import icons { Icon }
import extra/data_table
import ../../share/wording
import ../../src/closed { ClosedCase }
import ./layout { Shell }
import ./parts { DownloadLink }

view ClosedScreen() at "/closed" in Shell {
  live closed = await Server.closed.list()
  live columns = [
    data_table.column("name", "Employee"),
    data_table.column("closed_on", "Closed"),
    data_table.column("paid_to", "Accepted by", cell_class: "wrap"),
    data_table.column("late_count", "Deadlines"),
    data_table.column("total", "Total"),
  ]
  live table = data_table.table(@closed, row => row.id, @columns, default_sort: "-closed_on")

  <title>"Closed cases"</title>
  <main class="flow">
    <header>
      <hgroup><h1>"Closed cases"</h1><p>"Every amount in these has been accepted."</p></hgroup>
      <DownloadLink/>
    </header>
    if @closed.is_empty() {
      <div class="empty">
        <Icon name={icons.archive}/>
        <h2>"No closed cases yet"</h2>
        <p>"A case closes by itself when the fund accepts its last amount."</p>
      </div>
    } else {
      <data_table.Search table={@table} label="Search closed cases"/>
      <data_table.Table table={@table} label="Closed cases">
        view cell(row, field) { <Cell row={row} field={field}/> }
      </data_table.Table>
      if @closed.size > 10 { <data_table.Footer table={@table}/> }
    }
  </main>
}

view Cell(row: ClosedCase, field: Str) {
  match field {
    "name" => <div class="person">
      <Avatar name={row.name}/>
      <div class="two-lines">
        <a class="row-link" href="/cases/{row.employee_id}"><b>{row.name}</b></a>
      </div>
    </div>
    "closed_on" => "{wording.day(row.closed_on)}"
    "paid_to" => "{row.paid_to}"
    "late_count" => if row.late_count == 0 {
      <span class="badge success">"In time"</span>
    } else {
      <span class="badge danger">"{row.late_count} late"</span>
    }
    else => <div class="two-lines">
      <b>{wording.dollars(row.total)}</b>
      <small>{row.payment_count.with_noun("payment", "payments")}</small>
    </div>
  }
}
