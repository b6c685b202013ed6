// Random files are imported for one person, while a plain model of the rules in NOTES.md types the
// same lines in by hand for their twin. The two have to end up with the same outcomes, case and
// history.
import calls { ExportCall, Seen }
import random
import server/scenarios { TestClient }
import ../share/payments { Dollars, Return }
import ./account { signed_in }
import ./cases
import ./cast { entering, import_lines, resending_from, striking_out, taking_back }
import ./main { play }
import ./people
import ./resends
import ./returns
import ./sample_lines { Cells, accepted, back, under }
import ./samples { bounce, day, member, returned }
import ./standing { ShownPayment, Standing }

// `day` is in February.
data Said { dollars: Int, is_accepted: Bool, member: Int, day: Int }

fn Said.is_like(self, other: Said) -> Bool { Said { ..self, day: other.day } == other }

fn Said.cells(self, email: Str) -> Cells {
  (amount, number, on) = ("{@dollars}", "{@member}", "{@day}/2/2027")
  line = if @is_accepted {
    accepted(amount, number, on: on)
  } else {
    back(amount, member: number, on: on)
  }

  line + under(email)
}

// `results` is what stands for each amount, by its id, and `applied` has the id that a line went
// to.
data Twin { id: Text, results: Map<Text, List<Said>> = Map(), applied: Map<Said, Text> = Map() }

fn case_of(clerk: TestClient, id: Str) -> Standing { clerk.send(Server.cases.one(id)).standing }

fn outstanding(clerk: TestClient, id: Str, dollars: Int) -> ShownPayment? {
  case_of(clerk, id).payments.first_where(it => {
    it.progress.is_outstanding() and it.last_return.terms.amount.units == dollars * 100
  })
}

fn Twin.type_in(edit self, clerk: TestClient, line: Said, earlier: [Said]) -> Outcome {
  if not line.is_accepted and earlier.any(it => it.is_like(line)) { return :problem }
  if @applied.get(line) is some(id) and @results.get(id)?.has(line) != true { return :problem }
  if @results.any((_, results) => results.any(it => it.is_like(line))) { return :already_recorded }

  (owed, on, details) =
    (outstanding(clerk, @id, line.dollars), "2027-02-{line.day}", member("{line.member}"))
  (outcome, call): (Outcome, ExportCall<()>) = if owed is some(it)
      and it.progress is :with_fund(sent)
      and sent.details == details {
    if line.is_accepted {
      (:accepted, Server.resends.mark_accepted(@id, Seen.of([it]), [it.id], day(on)))
    } else {
      (:came_back_again, Server.resends.mark_bounced(@id, Seen.of([it]), [it.id], bounce(on)))
    }
  } else if line.is_accepted {
    return if owed is none { :not_being_chased } else { :problem }
  } else {
    notice = Return {
      ..returned(Dollars.units(line.dollars * 100), paid_to: details),
      bounce: bounce(on),
    }

    (:new_return, Server.returns.record(@id, notice))
  }

  if not is_saved(clerk, call) { return :problem }
  payment = (owed else outstanding(clerk, @id, line.dollars)) else panic("it was just recorded")
  @results.get_or_insert(payment.id, []).push(line)
  @applied[line] = payment.id
  outcome
}

fn is_saved(clerk: TestClient, call: ExportCall<()>) -> Bool {
  status = clerk.post_call(call).status()
  expect status is 200 | 400
  status == 200
}

fn resend_all(clerk: TestClient, id: Str, number: Int) {
  details = member("{number}")
  _ = is_saved(clerk, entering(clerk, id, details))
  shown = case_of(clerk, id)
  rows = List
    .filled_by(shown.payments.size, row => row)
    .filter(row => shown.payments[row].progress is :returned)
  _ = is_saved(clerk, resending_from(id, shown, rows, on: "2027-02-{22 + number}", to: details))
}

// Takes back the last step of an amount, or strikes it out. Returns it if a result has gone.
fn undo(clerk: TestClient, id: Str, row: Int) -> ShownPayment? {
  payment = try case_of(clerk, id).payments.get(row)
  withdraws = clerk.send(Server.cases.one(id)).take_back_withdraws.has(payment.id)
  is_undone = is_saved(clerk, taking_back(id, payment, withdraws: withdraws))
    or is_saved(clerk, striking_out(id, payment))
  if is_undone and payment.progress is not :with_fund(_) { payment } else { none }
}

fn without_ids(payments: [ShownPayment]) -> List<ShownPayment> {
  payments.map(payment => ShownPayment { ..payment, id: "" })
}

fn history_of(clerk: TestClient, id: Str) -> List<Text> {
  clerk.send(Server.cases.history(id))
    .map(it => "{it.kind}: {it.text.cut_text(" Imported from").0}")
}

// Returns every outcome that came up.
fn compare_twins(clerk: TestClient, seed: Int) -> List<Outcome> {
  var rng = random.new(seed), seen = List<Outcome>(), lines = List<Said>()
  email = "ann{seed}@example.com"
  id = clerk.send(Server.people.invite("Ann Lee", email, :employee))
  var twin = Twin { id: clerk.send(Server.people.invite("Ann Lee", "twin-{email}", :employee)) }
  for round in 0..5 {
    // Half the time, the last file's lines come again.
    if rng.below(2) == 0 { lines.clear() }
    for _ in 0..4 {
      number = max(1, round + 1 - rng.below(4) / 3)
      is_accepted = round > 0 and rng.below(2) == 0
      lines.push(Said {
        dollars: 1 + rng.below(2),
        is_accepted,
        member: number,
        day: min(28, 22 + number + rng.below(3)),
      })
    }

    shown =
      import_lines(clerk, lines.map(line => line.cells(email))).lines.sorted_by(it => it.number)
    var earlier = List<Said>()
    for at in List.filled_by(lines.size, at => at).sorted_by(at => (lines[at].day, at)) {
      expect shown[at].outcome == twin.type_in(clerk, lines[at], earlier)
      earlier.push(lines[at])
      seen.push(shown[at].outcome)
    }

    (real, model) = (case_of(clerk, id), case_of(clerk, twin.id))
    expect without_ids(real.payments) == without_ids(model.payments)
    expect without_ids(real.earlier_payments) == without_ids(model.earlier_payments)
    expect real.latest == model.latest and real.move == model.move
    expect history_of(clerk, id) == history_of(clerk, twin.id)

    row = rng.below(4)
    _ = undo(clerk, id, row)
    if undo(clerk, twin.id, row) is some(payment) {
      _ = twin.results.get_or_insert(payment.id, []).pop()
    }

    for person in [id, twin.id] { resend_all(clerk, person, round + 2) }
  }

  seen
}

test "an import does just what a clerk would do by hand" with scenarios {
  set_time_limit(5m)
  first_seed = each(0, 100, 200)
  play(() => {
    admin = signed_in("admin")
    var seen = List<Outcome>()
    for seed in first_seed..first_seed + 12 { seen += compare_twins(admin, seed) }
    expect Outcome.all.all(outcome => seen.count(it => it == outcome) >= 5)
  })
}
