// Importing the clearing house's results: choose a file, check its preview, and confirm.
import calls { Seen }
import icons { Icon }
import page { Files }
import uploads
import extra/data_table
import ../../share/report { Report }
import ../../share/wording
import ../../src/account
import ../../src/import_plan { Invitee, Preview, ShownLine }
import ../../src/imports
import ../../src/outcomes { Outcome }
import ./layout { Shell }

type Stage = previewed | previewed_again | imported

// The preview doesn't follow changes, so a clerk confirms just what they've read.
data Chosen { report: Report, preview: Preview, stage: Stage }

view ImportScreen() at "/import" in Shell {
  live me = await Server.account.me()

  <title>"Import results"</title>
  <main class="flow">
    if @me.is_payroll { <Importer/> } else { <h1>"Only payroll can import results."</h1> }
  </main>
}

view Importer() {
  var chosen: Chosen? = none
  var refusal: Text? = none

  action choose(files: List<File>) {
    restart if running

    file = files.first() else return
    if confirm.running { return }
    (@chosen, @refusal) = (none, none)
    @chosen = await preview_file(file) catch error {
      @refusal = error.message
      return
    }
  }

  action confirm(shown: Chosen) {
    skip if running

    // allow(unchecked-edit): no refresh changes the preview.
    await Server.imports.confirm(shown.report, Seen.of(shown.preview)) catch error {
      if error.code != "changed_elsewhere" { fail error }
      preview = await Server.imports.preview(shown.report)
      @chosen = Chosen { ..shown, preview, stage: :previewed_again }
      return
    }

    @chosen = Chosen { ..shown, stage: :imported }
  }

  <a class="back" href="/chase"><Icon name={icons.arrow_left}/>"Chase list"</a>
  <header>
    <hgroup>
      <h1>"Import results"</h1>
      <p>"What the clearing house says was accepted, and what came back."</p>
    </hgroup>
    <a class="button ghost" href="/blank-results.csv" rel="external" download>
      <Icon name={icons.download}/>"Download a blank file"
    </a>
    if @chosen is not none {
      <ChooseButton label="Choose another file" is_busy={confirm.running} on.files={choose(value)}/>
    }
  </header>
  if @refusal is some(refusal) { <p class="alert danger" role="alert">{refusal}</p> }
  if @chosen is some(chosen) {
    <Verdict chosen={chosen} is_busy={confirm.running} on.confirm={confirm(chosen)}/>
    <Totals lines={chosen.preview.lines}/>
    <Invitees invitees={chosen.preview.invitees} is_done={chosen.stage is :imported}/>
    <Lines lines={chosen.preview.lines} key={chosen.stage}/>
  } else {
    <uploads.DropZone class="empty" on.files={choose(value)}>
      <Icon name={icons.file_up}/>
      <h2>"Drop a CSV file here"</h2>
      <p>
        "It can have up to {report.max_lines.with_commas()} lines, and you'll see a preview before anything is saved. In Excel, keep the fund's numbers as text, or they lose their leading zeros."
      </p>
      <ChooseButton label="Choose a file" is_busy={choose.running} on.files={choose(value)}/>
    </uploads.DropZone>
  }
}

fn preview_file(file: File) -> Chosen {
  bytes = await Files.read_bytes(file) else fail calls.invalid("That file couldn't be opened.")
  read = report.read(Files.name(file), bytes)
  Chosen { report: read, preview: await Server.imports.preview(read), stage: :previewed }
}

view ChooseButton(label: Str, is_busy: Bool, on.files: List<File>) {
  <uploads.FileButton accept=".csv" multiple={false} disabled={is_busy} on.files={on.files(value)}>
    {label}
  </uploads.FileButton>
}

view Verdict(chosen: Chosen, is_busy: Bool, on.confirm) {
  live saved = chosen.preview.lines.count(line => line.outcome.is_saved).with_noun("line", "lines")
  live problems = chosen.preview.lines.count(line => line.outcome is :problem)

  if chosen.stage is :previewed_again {
    <p class="alert warning" role="alert">
      "Something changed after your preview, so nothing was saved or mailed. Check this new one."
    </p>
  }
  <div class="card row">
    <hgroup role="status">
      if chosen.stage is :imported {
        <h2>"Imported {chosen.report.file_name}"</h2>
        <p>
          "Saved {@saved}. {if @problems > 0 { "The problems below are still to be dealt with." } else { "" }}"
        </p>
      } else {
        <h2>"Preview of {chosen.report.file_name}"</h2>
        <p>
          "Confirming saves {@saved}. {if @problems > 0 { "The problems are left for you to deal with." } else { "" }}"
        </p>
      }
    </hgroup>
    if chosen.stage is not :imported {
      <button class="primary end" disabled={is_busy} on.click={on.confirm()}>
        "Confirm import"
      </button>
    }
  </div>
}

view Totals(lines: List<ShownLine>) {
  <dl class="stats">
    for outcome in Outcome.all {
      with_it = lines.filter(line => line.outcome == outcome)
      <div>
        <dt>{outcome.label}</dt>
        <dd class.danger={outcome is :problem and not with_it.is_empty()}>
          {with_it.size.with_commas()}
        </dd>
        <dd>{wording.dollars(with_it.filter_map(line => line.amount).sum(amount => amount))}</dd>
      </div>
    }
  </dl>
}

view Invitees(invitees: List<Invitee>, is_done: Bool) {
  if invitees.is_empty() { return }
  <div class="stack inviting">
    <hgroup>
      <h2>
        "{invitees.size.with_noun("person", "people")} {if is_done { "invited" } else { "to be invited" }}"
      </h2>
      if not is_done {
        <p>"Check each address, since whoever gets the link can see the case."</p>
      }
    </hgroup>
    <ul class="invitees" tabindex="0" aria-label="Invitations">
      for invitee in invitees { <li>"{invitee.name} ({invitee.email})"</li> }
    </ul>
  </div>
}

view Lines(lines: List<ShownLine>) {
  live columns = [
    data_table.column("number", "Line"),
    data_table.column("name", "Person", also_shows: ["email"]),
    data_table.column("amount", "Amount"),
    data_table.column("outcome", "Outcome", cell_class: "wrap", also_shows: ["reason"]),
  ]

  // It has no `default_sort`, so the problems stay at the top.
  live table = data_table.table(lines, line => "{line.number}", @columns)

  <data_table.Table table={@table} label="Lines" empty="The file has only its headings.">
    view cell(line, field) { <Cell line={line} field={field}/> }
  </data_table.Table>
  if lines.size > 10 { <data_table.Footer table={@table}/> }
}

view Cell(line: ShownLine, field: Str) {
  match field {
    "number" => "{line.number}"
    "name" => <div class="two-lines">
      // Another tab leaves the problems on this one.
      if line.employee_id is some(id) {
        <a href="/cases/{id}" target="_blank"><b>{line.name}</b></a>
      } else {
        <b>{line.name}</b>
      }
      <small>{line.email}</small>
    </div>
    "amount" => <div class="two-lines">
      <b>{line.amount.map(amount => wording.dollars(amount)) else "–"}</b>
      if line.payday is some(payday) { <small>"for {wording.day(payday)}"</small> }
    </div>
    else => <div class="two-lines outcome">
      <span class="badge {line.outcome.tone}">{line.outcome.label}</span>
      if not line.reason.is_empty() { <small>{line.reason}</small> }
    </div>
  }
}
