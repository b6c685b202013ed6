// Payroll's first screen: who is owed what, whose move it is, and who to chase first.
import avatar { Avatar }
import icons { Icon }
import time { Date }
import extra/data_table
import widgets/tabs
import ../../share/payments { Move }
import ../../share/wording
import ../../src/chase { ChaseRow }
import ./layout { Shell }
import ./parts { Deadline, DownloadLink, MoveBadge }

const views: List<Move?> = [none, :payroll, :employee, :fund]

view ChaseScreen(edit move: Move? = none) at "/chase" in Shell {
  live list = await Server.chase.list()

  <title>"Chase list"</title>
  <main class="flow">
    <header>
      <hgroup>
        <h1>"Chase list"</h1>
        <p>"Returned super as at {wording.day(@list.today)}, earliest deadline first."</p>
      </hgroup>
      <DownloadLink/>
      <a class="button" href="/import"><Icon name={icons.file_up}/>"Import results"</a>
      <a class="button primary" href="/cases/new"><Icon name={icons.plus}/>"Record a return"</a>
    </header>
    if @list.rows.is_empty() {
      <div class="empty">
        <Icon name={icons.circle_check_big}/>
        <h2>"Nobody to chase"</h2>
        <p>
          "When a fund sends a contribution back, record it here and follow it until it's accepted."
        </p>
      </div>
    } else {
      <Totals rows={@list.rows}/>
      <ChaseTable rows={@list.rows} today={@list.today} move={edit @move}/>
    }
  </main>
}

view Totals(rows: List<ChaseRow>) {
  live late = rows.filter(row => row.overdue > 0)
  live ready = rows.count(row => row.move is :payroll)
  live waiting = rows.count(row => row.move is :employee)

  <dl class="stats">
    <div>
      <dt>"Outstanding"</dt>
      <dd>{wording.dollars(rows.sum(row => row.outstanding))}</dd>
      <dd>"owed to {people(rows.size)}"</dd>
    </div>
    <div>
      <dt>"Past its deadline"</dt>
      <dd class.danger={not @late.is_empty()}>{wording.dollars(@late.sum(row => row.overdue))}</dd>
      <dd>"owed to {people(@late.size)}"</dd>
    </div>
    <div><dt>"Ready to resend"</dt><dd>{people(@ready)}</dd><dd>"with new details"</dd></div>
    <div>
      <dt>"Due a reminder"</dt>
      <dd>{people(rows.count(row => row.chasing.is_due))}</dd>
      <dd>"of {@waiting} yet to answer"</dd>
    </div>
  </dl>
}

fn people(count: Int) -> Text { count.with_noun("person", "people") }

fn with_move(rows: [ChaseRow], move: Move?) -> List<ChaseRow> {
  rows.filter(row => move is none or row.move == move)
}

view ChaseTable(rows: List<ChaseRow>, today: Date, edit move: Move?) {
  live columns = [
    data_table.column("name", "Employee", also_shows: ["reason"]),
    data_table.column("deadline", "Earliest deadline"),
    data_table.column("move", "Whose move", searchable: false),
    data_table.column("reminders", "Reminders", has_data: false),
    data_table.column("outstanding", "Outstanding"),
  ]

  // It has no `default_sort`, so the rows stay in the server's order, which is the one that's
  // proved.
  live table = data_table.table(with_move(rows, @move), row => row.id, @columns)

  <div class="toolbar">
    <tabs.Tabs
      id="moves"
      aria-label="Whose move"
      items={views}
      selected={@move}
      on.select={@move = value}
    >
      view label(shown) {
        "{shown?.label else "Everyone"} ({with_move(rows, shown).size})"
      }
    </tabs.Tabs>
    <data_table.Search table={@table} label="Search the list"/>
  </div>
  <tabs.Panel id="moves" class="stack">
    <data_table.Table table={@table} label="Chase list" empty="Nobody is at this step.">
      view cell(row, field) { <Cell row={row} field={field} today={today}/> }
    </data_table.Table>
    if (@table.total else 0) > 10 { <data_table.Footer table={@table}/> }
  </tabs.Panel>
}

view Cell(row: ChaseRow, field: Str, today: Date) {
  match field {
    "name" => <div class="person">
      <Avatar name={row.name}/>
      <div class="two-lines">
        <a class="row-link" href="/cases/{row.id}"><b>{row.name}</b></a>
        <small>{row.reason}</small>
      </div>
    </div>
    "deadline" => <Deadline deadline={row.deadline} today={today}/>
    "move" => <MoveBadge move={row.move}/>
    "reminders" => if row.move is :employee {
      <Reminders row={row}/>
    } else {
      <span class="muted">"–"</span>
    }
    else => <div class="two-lines">
      <b>{wording.dollars(row.outstanding)}</b>
      <small>{row.payment_count.with_noun("payment", "payments")}</small>
    </div>
  }
}

view Reminders(row: ChaseRow) {
  <div class="two-lines">
    if row.chasing.last_on is some(last_on) {
      <span>"{row.chasing.count} sent, last on {wording.day(last_on)}"</span>
    } else {
      <span>"None yet"</span>
    }
    if row.chasing.is_due { <small class="due warning">"One is due"</small> }
  </div>
}
