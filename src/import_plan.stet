// What importing a report would do. The preview shows this, and confirming works it out again.
import fields
import time { Date }
import server/backend { Staff }
import server/members { Members }
import ../share/payments { Amount }
import ../share/report { Row }
import ./access
import ./account
import ./addresses { address_key }
import ./outcomes { Outcome, Step, Trial }
import ./report_line { Line }
import ./state { State, UserName }

// `employee_id` is none for an unknown address, and `reason` is empty unless it's a problem.
pub data ShownLine {
  key number: Int,
  name: Text,
  email: Text,
  employee_id: Text? = none,
  amount: Amount?,
  payday: Date? = none,
  outcome: Outcome,
  reason: Text = "",
}

pub ShownLine is fields.Fields

pub data Invitee { name: UserName, key email: Text }

// The problems come first.
pub data Preview { lines: List<ShownLine>, invitees: List<Invitee> }

pub type Person = known(id: Text) | new(Invitee)

// One person's steps, in the order that they're taken.
pub data Changes { person: Person, steps: List<(Line, Step)> } where not steps.is_empty()

pub data Plan { lines: List<ShownLine> = [], changes: List<Changes> = [] }

pub fn of(
  db: State,
  staff: Staff,
  accounts: Members,
  rows: [Row],
  today: Date,
  can_invite: Bool,
) -> Plan {
  // An import never invites an address that someone's was mended from.
  claim if succeeds { invites_no_mended_address(db, result) }

  var plan = Plan {}, by_address = Map<Text, List<Line>>()
  for row in rows {
    invariant plan.changes.is_empty()
    invariant every address, lines in by_address {
      every it in lines { it.address() == address }
    }

    line = report_line.read(row) catch problem {
      plan.lines.push(unreadable(row, problem.message))
      continue
    }

    by_address.get_or_insert(line.address(), []).push(line)
  }

  // One person's lines have no bearing on another's.
  for address, lines in by_address {
    invariant invites_no_mended_address(db, plan)

    id = accounts.by_name(lines[0].email)?.id
    if id is none and db.mended.get(address) is some(former_holders) {
      reason = why_mended(db, accounts, former_holders)
      plan.lines += lines.map(line => shown_line(line, line.name, none, :problem, reason: reason))
    } else {
      plan.add_person(id, trial_for(db, staff, id, address), lines, today, can_invite)
    }
  }

  plan
}

spec fn invites_no_mended_address(db: State, plan: Plan) -> Bool {
  every changes in plan.changes {
    if changes.person is :new(invitee) { db.mended.row(address_key(invitee.email)) is none }
  }
}

fn unreadable(row: Row, reason: Str) -> ShownLine {
  ShownLine {
    number: row.number,
    name: row.cell(:name),
    email: row.cell(:email),
    amount: report_line.amount_in(row.cell(:amount)),
    outcome: :problem,
    reason,
  }
}

fn shown_line(
  line: Line,
  name: Str,
  employee_id: Text?,
  outcome: Outcome,
  reason: Str = "",
) -> ShownLine {
  ShownLine {
    number: line.number,
    name,
    email: line.email,
    employee_id,
    amount: line.answer.amount,
    payday: line.answer.payday,
    outcome,
    reason,
  }
}

fn why_mended(db: State, accounts: Members, former_holders: Set<Text>) -> Text {
  var reason = "That address has been mended."
  for id in former_holders {
    reason += match accounts.get(id) {
      some(member) => " {account.name_of(db, id)} is now at {member.name}."
      none => " Someone who had it has since had their invitation withdrawn."
    }
  }

  "{reason} Change the line's Email, or if it's right, invite that address by hand."
}

fn trial_for(db: State, staff: Staff, employee_id: Text?, address: Str) -> Trial {
  applied = access.applied_lines(db, staff, employee_id, address)
  id = employee_id else return Trial { name: none, applied }
  Trial { name: db.names.get(id), file: access.file_for_payroll(db, staff, id), applied }
}

fn Plan.add_person(
  edit self,
  employee_id: Text?,
  take trial: Trial,
  lines: [Line],
  today: Date,
  can_invite: Bool,
) {
  // Only someone with no account is invited, and at the address that one of their lines has.
  claim every changes in @changes {
    (old @changes).has(changes)
      or if changes.person is :new(invitee) {
        employee_id is none and any line in lines { line.email == invitee.email }
      }
  }

  saved_name = copy trial.name
  var steps = List<(Line, Step)>()
  for line in lines.sorted_by(line => line.answer.on) {
    invariant @changes == old @changes and every (taken, _) in steps { lines.has(taken) }

    name = saved_name else line.name
    decision = trial.try_line(line, today, can_invite) catch problem {
      @lines.push(shown_line(line, name, employee_id, :problem, reason: problem.message))
      continue
    }

    @lines.push(shown_line(line, name, employee_id, decision.outcome()))
    if decision is :change(step) { steps.push((line, step)) }
  }

  (first, _) = steps.first() else return
  person: Person = match employee_id {
    some(id) => :known(id)
    none => :new(Invitee { name: trial.name else panic("a step names them"), email: first.email })
  }

  @changes.push(Changes { person, steps })
}

pub fn Plan.preview(self) -> Preview {
  Preview {
    lines: @lines.sorted_by(line => (line.outcome is not :problem, line.number)),
    invitees: @changes.filter_map(it => if it.person is :new(invitee) { invitee } else { none }),
  }
}
