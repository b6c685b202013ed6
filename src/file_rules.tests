// Random steps are taken in a real file and in a plain model of the brief, which have to agree on
// what's allowed and on whose move it is. The store's rules have to accept every step that's
// allowed.
import calls { ExportCall, Seen }
import server/scenarios { TestClient }
import ../share/payments { Amount, Dollars, Move }
import ./account { signed_in }
import ./cases
import ./cast {
  Employee, entering, giving, owed, resending_from, standing_of, striking_out, taking_back,
  turning_down,
}
import ./chase
import ./main { play }
import ./returns
import ./revisions { DetailsRevision, TimesGiven }
import ./sample_files { correct_to }
import ./samples { bounce, day, first_of_march, member, returned, sent_to }
import ./standing { ShownPayment, Standing }
import ./resends
import ./withdrawals

// With so few of each, random steps often meet.
type Number = one | two | three
type Row = Int where 0 <= it <= 2

type Step =
  | record(Number)
  | correct(Number)
  | enter(Number)  // by payroll
  | turn_down
  | resend(Row, Number)
  | accept(Row)
  | bounce(Row)
  | take_back(Row)
  | strike_out(Row)

// In the model, a payment is just the list of what has happened to it.
type Event = bounced(Number) | sent(Number) | accepted

// `goes_with` is the rows that would take these details with them if they were struck out. Those
// are the ones that stood when payroll entered them.
data Given { number: Number, goes_with: List<Int> = [], is_withdrawn: Bool = false }

data Model {
  payments: List<List<Event>> = [],
  given: List<Given> = [],
  latest: Number? = none,
  turned_down: List<Number> = [],
  bounced_before: List<Number> = [],
  sent_before: List<Number> = [],
  accepted_before: Number? = none,
  latest_before: Number? = none,
}

fn Model.is_open(self) -> Bool {
  @payments.any(events => events.last() is some(:bounced(_) | :sent(_)))
}

fn Model.has_bounced(self, number: Number) -> Bool {
  @bounced_before.has(number) or @payments.any(events => events.has(:bounced(number)))
}

fn Model.was_sent_to(self, number: Number) -> Bool {
  @sent_before.has(number) or @payments.any(events => events.has(:sent(number)))
}

fn Model.can_use(self, number: Number) -> Bool { @latest == number and not @has_bounced(number) }

fn Model.whose_move(self) -> Move? {
  if not @is_open() { return none }
  if not @payments.any(events => events.last() is some(:bounced(_))) { return :fund }
  if Number.all.any(number => @can_use(number)) { :payroll } else { :employee }
}

// Every resend and acceptance here is dated alike, so it goes by which amount was recorded last.
fn Model.last_accepted(self) -> Number? {
  some([.., :sent(number), :accepted]) =
    @payments.last_where(events => events.has(:accepted)) else return @accepted_before
  number
}

// The details that the employee sees as the corrected ones.
fn Model.shown(self) -> Details? {
  if @payments.all(events => events.is_empty()) { return none }
  @latest.map(number => member(number.name))
}

fn Model.withdrawn_count(self) -> Int { @given.count(given => given.is_withdrawn) }

// The numbers that were withdrawn, and haven't been given again.
fn Model.withdrawn(self) -> List<Number> {
  Number.all.filter(number => @given.last_where(it => it.number == number)?.is_withdrawn == true)
}

// Returns whether the step is allowed.
fn Model.take_step(edit self, step: Step) -> Bool {
  match step {
    :record(number) => {
      is_new_case = not @is_open()
      if is_new_case {
        self = Model {
          bounced_before: Number.all.filter(it => @has_bounced(it)),
          sent_before: Number.all.filter(it => @was_sent_to(it)),
          accepted_before: @last_accepted(),
          latest_before: if @given.is_empty() { @latest_before } else { @latest },
        }
      }

      @payments.push([:bounced(number)])
      if is_new_case
          and @accepted_before is some(proven)
          and @latest_before == proven
          and not @has_bounced(proven) {
        @given.push(Given { number: proven })
        @latest = proven
      }
    }
    :correct(number) if @turned_down.has(number) => return false
    :correct(number) | :enter(number) if @is_open() and not @has_bounced(number) => {
      rows = List.filled_by(if step is :enter(_) { @payments.size } else { 0 }, row => row)
      @given.push(Given { number, goes_with: rows.filter(row => not @payments[row].is_empty()) })
      @latest = number
    }
    :turn_down if @is_open() and @latest is some(number) and @can_use(number) => {
      @turned_down.push(number)
      @latest = none
    }
    :resend(row, number) if @payments[row].last() is some(:bounced(_)) and @can_use(number) =>
      @payments[row].push(:sent(number))
    :accept(row) if @payments[row].last() is some(:sent(_)) => @payments[row].push(:accepted)
    :bounce(row) => {
      some(:sent(number)) = @payments[row].last() else return false
      @payments[row].push(:bounced(number))
    }
    :take_back(row) if @payments[row].size > 1 => _ = @payments[row].pop()
    :strike_out(row) if @payments[row].size == 1 => @payments[row].clear()
    else => return false
  }

  @withdraw()
  true
}

// Once an amount is struck out, details that payroll entered while it stood stay only while a
// resend to them stands. This is applied after every step, whatever that was.
fn Model.withdraw(edit self) {
  paid = Number.all.filter(it => @was_sent_to(it))
  for edit given in @given {
    if given.goes_with.any(row => @payments[row].is_empty()) and not paid.has(given.number) {
      given.is_withdrawn = true
    }
  }

  if @given.last()?.is_withdrawn == true { @latest = none }
}

// Each amount has a sum of its own, so that none is money that came back after acceptance.
fn take_step(edit file: EmployeeFile, step: Step) {
  n = file.all_payments().size + 1
  match step {
    :record(number) =>
      file.record("{n}", returned(Dollars.units(n), paid_to: member(number.name)), first_of_march)
    :correct(number) => correct_to(edit file, number.name)
    :enter(number) => file.correct(Correction {
      details: member(number.name),
      given_on: day("2027-02-25"),
      is_from_payroll: true,
    })
    :turn_down => file.turn_down("No")
    :resend(row, number) => file.resend(row, sent_to(member(number.name)))
    :accept(row) => file.current.payments[row].accept(day("2027-03-01"))
    :bounce(row) => file.current.payments[row].bounce(bounce())
    :take_back(row) => file.take_back(row)
    :strike_out(row) => file.strike_out(row)
  }
}

fn row_of(step: Step) -> Row? {
  match step {
    :resend(row, _) | :accept(row) | :bounce(row) | :take_back(row) | :strike_out(row) => row
    else => none
  }
}

fn shown_revision(file: EmployeeFile) -> DetailsRevision {
  standing.of(file, first_of_march).revision
}

// The first steps put money with the fund, which random ones alone would seldom do.
const opening: List<Step> = [:record(:one), :record(:one), :correct(:two), :resend(0, :two)]

test "a file agrees with a plain model" (steps: List<Step>) { compare_with_model(opening + steps) }

// What a strike-out withdraws depends on the order of these, so every order is tried.
test "a file agrees with the model on what's withdrawn" {
  set_time_limit(2m)
  steps: [Step] = [
    :record(:one), :correct(:two), :enter(:two), :enter(:three), :turn_down, :resend(0, :two),
    :bounce(0), :take_back(0), :strike_out(1),
  ]
  for n in 0..steps.size.pow(4) {
    middle = List.filled_by(4, i => steps[n / steps.size.pow(i) % steps.size])
    compare_with_model([:record(:one)] + middle + [:strike_out(1), :resend(0, :two)])
  }
}

// So does how long a resend spares them. The last steps take back whatever has been resent.
test "a file agrees with the model on how long details are spared" {
  set_time_limit(2m)
  steps: [Step] = [
    :correct(:two), :enter(:two), :enter(:three), :resend(0, :two), :resend(2, :two),
    :resend(2, :three), :bounce(0), :take_back(0), :strike_out(1),
  ]
  for n in 0..steps.size.pow(4) {
    middle = List.filled_by(4, i => steps[n / steps.size.pow(i) % steps.size])
    compare_with_model(
      [:record(:one), :record(:one), :record(:one), :enter(:two), :resend(0, :two)]
        + middle
        + [:take_back(0), :take_back(2), :take_back(0), :resend(0, :two)]
    )
  }
}

// So does whether details are carried over. The last steps close the case if they can.
test "a file agrees with the model on what's carried over" {
  set_time_limit(2m)
  steps: [Step] = [
    :record(:one), :record(:two), :correct(:two), :correct(:three), :enter(:three), :turn_down,
    :accept(0), :strike_out(0),
  ]
  for n in 0..steps.size.pow(4) {
    middle = List.filled_by(4, i => steps[n / steps.size.pow(i) % steps.size])
    compare_with_model(
      opening
        + [:strike_out(1)]
        + middle
        + [:accept(0), :strike_out(0), :strike_out(2), :record(:one), :resend(0, :two)]
    )
  }
}

fn compare_with_model(steps: [Step]) {
  var file = EmployeeFile {}, model = Model {}
  for step in steps {
    if row_of(step) is some(row) and row >= model.payments.size { continue }
    (before, withdrawn_before) = (copy file, model.withdrawn_count())
    gone_before = model.withdrawn()
    is_allowed = not (take_step(edit file, step) fails _)
    expect is_allowed == model.take_step(step)
    expect standing.whose_move(file) == model.whose_move()
    expect standing.of(file, day("2027-03-01")).latest.details() == model.shown()
    expect Number.all.all(
      number => file.has_bounced(member(number.name)) == model.has_bounced(number)
    )
    expect resends_use_good_details(before, file) and amounts_move_one_step(before, file)
    expect only_files_settled_cases(before, file)
    expect keeps_corrections(before, file) and corrections_are_new(before, file)
    expect only_payroll_lifts_objections(before, file) and fund_has_what_was_sent(before, file)
    expect withdraws_just_doubtful_details(before, file)
      and carries_over_proven_details(before, file)

    // The clerk is warned of just the take-backs that withdraw details, and the history agrees.
    if step is :take_back(row) {
      undone = before.current.payments[row]
      gone = model.withdrawn().filter(it => not gone_before.has(it)).map(it => member(it.name))
      expect withdrawals.take_back_withdraws(before).has(undone.id)
        == (model.withdrawn() != gone_before)
      expect withdrawals.by_take_back(
        before.current.corrections, file.current.corrections, undone.progress,
      ) == gone
    }

    // A screen is known to be behind by these counts, so they must never come round again.
    is_carried = step is :record(_) and model.payments.size == 1 and model.given.size == 1
    added = if is_carried or (is_allowed and step is :correct(_) | :enter(_)) { 1 } else { 0 }
    withdrawn = if step is :record(_) { 0 } else { model.withdrawn_count() - withdrawn_before }
    (was, now) = (shown_revision(before), shown_revision(file))
    expect now.given == was.given + TimesGiven(added) and now.withdrawn == was.withdrawn + withdrawn
  }
}

// ## Through the routes
// A server that refused everything would keep every proved rule, so this checks what it accepts.

// `known` is each payment as it was last shown, so one that's been struck out can still be named.
fn call_for(
  step: Step,
  clerk: TestClient,
  me: Employee,
  known: [ShownPayment],
  amount: Amount,
) -> ExportCall<()> {
  (found, today) = (clerk.send(Server.cases.one(me.id)), "2027-03-01")
  match step {
    :record(number) => Server.returns.record(me.id, returned(amount, paid_to: member(number.name)))
    :correct(number) => giving(me, member(number.name))
    :enter(number) => entering(clerk, me.id, member(number.name))
    :turn_down => turning_down(me)
    :resend(row, number) => {
      shown = Standing { ..found.standing, payments: known }
      resending_from(me.id, shown, [row], on: today, to: member(number.name))
    }
    :accept(row) =>
      Server.resends.mark_accepted(me.id, Seen.of([known[row]]), [known[row].id], day(today))
    :bounce(row) =>
      Server.resends.mark_bounced(me.id, Seen.of([known[row]]), [known[row].id], bounce(today))
    :take_back(row) =>
      taking_back(me.id, known[row], withdraws: found.take_back_withdraws.has(known[row].id))
    :strike_out(row) => striking_out(me.id, known[row])
  }
}

type FewSteps = List<Step> where it.size <= 14

test "the server agrees with the same model" (steps: FewSteps) with scenarios {
  set_time_limit(5m)
  play_against_model(steps)
}

// A scene gets few generated runs, so this one has each kind of step both allowed and refused.
test "the server agrees with the model through three cases" with scenarios {
  play_against_model([
    :resend(0, :two), :accept(1), :bounce(1), :take_back(1), :strike_out(0), :correct(:one),
    :correct(:two), :bounce(0), :resend(1, :two), :turn_down, :take_back(0), :correct(:three),
    :resend(1, :two), :turn_down, :resend(1, :three), :correct(:three), :enter(:one),
    :enter(:three), :resend(1, :three),
    :accept(0), :accept(1), :correct(:two), :take_back(1), :take_back(1), :strike_out(1),
    :take_back(1), :record(:three), :correct(:one), :correct(:three), :strike_out(0),
    :record(:two), :correct(:three), :resend(0, :three), :accept(0),
  ])
}

fn play_against_model(steps: [Step]) {
  play(() => {
    pat = signed_in("admin")
    ann = owed(pat, "Ann", [])
    var model = Model {}, known = List<ShownPayment>()
    for n, step in opening + steps {
      if row_of(step) is some(row) and row >= model.payments.size { continue }
      call = call_for(step, pat, ann, known, Dollars.units(n + 1))
      reply = if step is :correct(_) { ann.client.post_call(call) } else { pat.post_call(call) }

      // The route also refuses details that are already waiting to be used.
      is_repeat = step is :correct(number) | :enter(number) and model.can_use(number)
      if step is :record(_) and not model.is_open() { known.clear() }
      expect reply.status() == if not is_repeat and model.take_step(step) { 200 } else { 400 }

      shown = standing_of(ann)
      for payment in shown.payments {
        if known.find_where(it => it.id == payment.id) is some(at) {
          known[at] = payment
        } else {
          known.push(payment)
        }
      }

      expect shown.move == model.whose_move() and shown.latest.details() == model.shown()
      expect pat.send(Server.chase.list()).rows.size == if model.is_open() { 1 } else { 0 }
    }
  })
}
