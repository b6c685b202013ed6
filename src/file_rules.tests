// Random steps are taken in a real file and in a plain model of the brief, which have to agree on
// what's allowed and on whose move it is. The store's rules have to accept every step that's
// allowed.
import ../share/payments { Move }
import ./employee_file { give }
import ./samples { bounce, day, member, returned, sent_to }
import ./standing

// With so few of each, random steps often meet.
type Number = one | two | three
type Row = Int where 0 <= it <= 1

type Step =
  | record(Number)
  | correct(Number)
  | turn_down
  | resend(Row, Number)
  | accept(Row)
  | bounce(Row)
  | take_back(Row)
  | strike_out(Row)

// In the model, a payment is just the list of what has happened to it.
type Event = bounced(Number) | sent(Number) | accepted

data Model {
  payments: List<List<Event>> = [],
  latest: Number? = none,
  bounced_before: List<Number> = [],
}

fn Model.is_open(self) -> Bool {
  @payments.any(events => events.last() is some(:bounced(_) | :sent(_)))
}

fn Model.has_bounced(self, number: Number) -> Bool {
  @bounced_before.has(number) or @payments.any(events => events.has(:bounced(number)))
}

fn Model.can_use(self, number: Number) -> Bool { @latest == number and not @has_bounced(number) }

fn Model.whose_move(self) -> Move? {
  if not @is_open() { return none }
  if not @payments.any(events => events.last() is some(:bounced(_))) { return :fund }
  if Number.all.any(number => @can_use(number)) { :payroll } else { :employee }
}

// Returns whether the step is allowed.
fn Model.take_step(edit self, step: Step) -> Bool {
  match step {
    :record(number) => {
      if not @is_open() {
        self = Model { bounced_before: Number.all.filter(it => @has_bounced(it)) }
      }

      @payments.push([:bounced(number)])
    }
    :correct(number) if @is_open() and not @has_bounced(number) => @latest = number
    :turn_down if @is_open() and Number.all.any(number => @can_use(number)) => @latest = none
    :resend(row, number) if @payments[row].last() is some(:bounced(_)) and @can_use(number) =>
      @payments[row].push(:sent(number))
    :accept(row) if @payments[row].last() is some(:sent(_)) => @payments[row].push(:accepted)
    :bounce(row) => {
      some(:sent(number)) = @payments[row].last() else return false
      @payments[row].push(:bounced(number))
    }
    :take_back(row) if @payments[row].size > 1 => _ = @payments[row].pop()
    :strike_out(row) if @payments[row].size == 1 => @payments[row].clear()
    else => return false
  }

  true
}

fn take_step(edit file: EmployeeFile, step: Step) {
  match step {
    :record(number) => file.record("id", returned(1.00, paid_to: member(number.name)))
    :correct(number) => give(edit file, number.name)
    :turn_down => file.turn_down("No")
    :resend(row, number) => file.resend(row, sent_to(member(number.name)))
    :accept(row) => file.current.payments[row].accept(day("2027-03-01"))
    :bounce(row) => file.current.payments[row].bounce(bounce())
    :take_back(row) => file.current.payments[row].take_back()
    :strike_out(row) => file.strike_out(row)
  }
}

fn row_of(step: Step) -> Row? {
  match step {
    :resend(row, _) | :accept(row) | :bounce(row) | :take_back(row) | :strike_out(row) => row
    else => none
  }
}

// The first steps put money with the fund, which random ones alone would seldom do.
const opening: List<Step> = [:record(:one), :record(:one), :correct(:two), :resend(0, :two)]

test "a file agrees with a plain model" (steps: List<Step>) {
  var file = EmployeeFile {}, model = Model {}
  for step in opening + steps {
    if row_of(step) is some(row) and row >= model.payments.size { continue }
    before = copy file
    is_allowed = not (take_step(edit file, step) fails _)
    expect is_allowed == model.take_step(step)
    expect standing.whose_move(file) == model.whose_move()
    expect Number.all.all(
      number => file.has_bounced(member(number.name)) == model.has_bounced(number)
    )
    expect resends_use_good_details(before, file) and amounts_move_one_step(before, file)
    expect only_files_settled_cases(before, file)
    expect keeps_corrections(before, file) and corrections_are_new(before, file)
  }
}
