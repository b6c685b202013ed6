// A clerk may be away paying to the details on their screen when someone else changes them.
import test_tabs { BrowserTab, css }
import server/scenarios { TestClient, kill, start, wait }
import ../share/payments { Amount, Progress }
import ../share/wording
import ./account { sign_in_by_form, signed_in }
import ./cast { Employee, a_clerk, give, giving, owed, resend, standing_of, turning_down }
import ./clicks { enter_on, fix_mistake }
import ./main { play }
import ./people { invited }
import ./samples { member, returned }

test "a clerk is stopped once, however long it's been and though they've marked an acceptance"
    with scenarios, test_tabs {
  (pause, is_own_change) = (each(9m, 11m, 2h), each(false, true))
  play(() => {
    pat = a_clerk()
    ann = owed(pat, "Ann Lee", [returned(100.00), returned(20.00)])
    give(ann, "222")
    resend(pat, ann, [0])
    tab = pat.open_tab("/cases/{ann.id}")
    if is_own_change { enter_on(tab, "333") } else { give(ann, "333") }
    wait(pause)
    tab.click("The fund accepted it")
    tab.click("Save as accepted")

    tab.click("Mark as resent")
    if not is_own_change {
      tab.click("Save as resent")
      expect standing_of(ann).move == :payroll and tab.has_text(css("dialog"), "has changed since")
    }

    tab.click("Save as resent")
    expect standing_of(ann).payments[1].progress is :with_fund(sent)
      and sent.details == member("333")
  })
}

test "a case that's left and opened again starts afresh" with scenarios, test_tabs {
  play(() => {
    pat = a_clerk()
    ann = owed(pat, "Ann Lee", [returned(100.00)])
    give(ann, "222")
    tab = pat.open_tab("/cases/{ann.id}")
    is_seen_first = each(false, true)
    if is_seen_first { give(ann, "333") }
    wait(5s)
    tab.click(css("nav a", text: "Chase list"))
    if not is_seen_first { give(ann, "333") }
    wait(5s)
    tab.back()
    wait(5s)
    tab.click("Mark as resent")
    tab.click("Save as resent")
    expect standing_of(ann).move == :fund
  })
}

test "signing in again doesn't hide a change" with scenarios, test_tabs {
  play(() => {
    (pat, pat_id) = invited("Pat Rossi", :clerk)
    ann = owed(pat, "Ann Lee", [returned(100.00)])
    give(ann, "222")
    tab = pat.open_tab("/cases/{ann.id}")
    for is_disabled in [true, false] {
      signed_in("admin").send(Server.people.set_disabled(pat_id, is_disabled))
      wait(1m)
    }

    give(ann, "333")
    sign_in_by_form(tab, "pat", "a-password")
    wait(5s)
    tab.click("Mark as resent")
    tab.click("Save as resent")
    expect standing_of(ann).move == :payroll and tab.has_text(css("dialog"), "has changed since")
  })
}

test "the first details of a case don't stop a clerk, but the next do" with scenarios, test_tabs {
  play(() => {
    pat = a_clerk()
    ann = owed(pat, "Ann Lee", [returned(100.00)])
    tab = pat.open_tab("/cases/{ann.id}")
    if each(false, true) { enter_on(tab, "222") } else { give(ann, "222") }
    wait(each(0s, 5s))
    give(ann, "333")
    wait(5s)
    tab.click("Mark as resent")
    tab.click("Save as resent")
    expect standing_of(ann).move == :payroll and tab.has_text(css("dialog"), "don't pay it twice")
  })
}

// ## Whatever happens while the case is open

type Step =
  // Someone else changes the details.
  | give
  | give_and_give_back
  | give_while_offline
  | give_during_a_save
  | turn_down_elsewhere
  // The clerk does something on their screen.
  | enter
  | turn_down
  | strike_out
  | take_back
  | accept
  | resend
  // Nobody does anything.
  | pause
  | restart

type FewSteps = List<Step> where it.size <= 6

// `is_untold` is whether someone else has changed the details since the clerk was last stopped.
data Scene { ann: Employee, kim: TestClient, tab: BrowserTab, is_untold: Bool = false }

fn Scene.last_amount(self, is_match: fn(Progress) -> Bool) -> Amount? {
  standing_of(@ann).payments.last_where(it => is_match(it.progress))?.last_return.terms.amount
}

// The other forms have their own checks, which may take a second press.
fn Scene.save(self, label: Str) {
  @tab.click(label)
  if @tab.is_visible(label) { @tab.click(label) }
  expect @tab.count(css("dialog")) == 0
}

fn Scene.take_step(edit self, step: Step) {
  before = standing_of(@ann)
  number = "9{before.correction_count}"  // one that she has never had
  is_last_back = before.payments.count(it => it.progress is :returned) == 1
  match step {
    :give => give(@ann, number)
    :give_and_give_back => {
      give(@ann, number)
      if before.correction is some(was) { @ann.client.send(giving(@ann, was.details)) }
    }
    :give_while_offline => {
      @tab.set_network(:offline)
      give(@ann, number)
      wait(11m)
      @tab.set_network(:ok)
      wait(1m)
    }
    :give_during_a_save => {
      @tab.type("Note", "Paying now")
      @tab.set_network(:late_request(2s))
      @tab.click("Add note")
      give(@ann, number)
    }
    :turn_down_elsewhere if before.correction is not none => @kim.send(turning_down(@ann))
    :enter => {
      @tab.click("Enter their details")
      @tab.type("Member number", number)
      @save("Save details")
    }
    :turn_down if before.move == :payroll => {
      @tab.click("Turn down details")
      @tab.type("What's wrong with them", "No such member")
      @save("Ask for others")
    }
    :strike_out if not is_last_back and @last_amount(it => it is :returned) is some(amount) => {
      fix_mistake(@tab, amount, "Strike out")
      @save("Strike it out")
    }
    :take_back if @last_amount(it => it is :with_fund(_)) is some(amount) => {
      fix_mistake(@tab, amount, "Take back the resend")
      @save("Take it back")
    }
    :accept if @last_amount(it => it is :with_fund(_)) is not none => {
      @tab.click("The fund accepted it")
      @save("Save as accepted")
    }
    :resend if before.move == :payroll and not is_last_back => @resend_one()
    :pause => {
      @tab.hide()
      wait(11m)
      @tab.show()
    }
    :restart => {
      kill()
      start([])
      wait(1m)
    }
    else => return
  }

  wait(5s)
  if step is :give | :give_and_give_back | :give_while_offline | :give_during_a_save
      | :turn_down_elsewhere {
    @is_untold = true
  }
}

// It takes two presses just when the clerk has something to be told.
fn Scene.resend_one(edit self) {
  before = standing_of(@ann)
  @tab.click("Mark as resent")
  for other in before.payments.filter(it => it.progress is :returned)[1..] {
    @tab.click(wording.payment(other.last_return.terms))
  }

  if @is_untold {
    @tab.click("Save as resent")
    expect standing_of(@ann) == before and @tab.has_text(css("dialog"), "has changed since")
    @is_untold = false
  }

  @tab.click("Save as resent")
  back = standing_of(@ann).payments.count(it => it.progress is :returned)
  expect back == before.payments.count(it => it.progress is :returned) - 1
}

// Ann's $100 is with the fund at 222, and her other amounts are back. It ends with a resend.
fn play_steps(steps: [Step]) {
  play(() => {
    (pat, kim) = (a_clerk(), signed_in("admin"))
    ann = owed(pat, "Ann Lee", [returned(100.00), returned(20.00), returned(3.00), returned(4.00)])
    give(ann, "222")
    resend(pat, ann, [0])
    var scene = Scene { ann, kim, tab: pat.open_tab("/cases/{ann.id}") }
    for step in steps { scene.take_step(step) }
    if standing_of(ann).move != :payroll { scene.take_step(:enter) }
    scene.resend_one()
  })
}

test "a resend is stopped once just when someone else has changed the details" (steps: FewSteps)
    with scenarios, test_tabs {
  set_time_limit(5m)
  play_steps(steps)
}

// A scene gets few generated runs, so these try each change against each thing that could hide it.
test "nothing that follows a change hides it" with scenarios, test_tabs {
  set_time_limit(5m)
  change = each(
    Step.give, :give_and_give_back, :give_while_offline, :give_during_a_save, :turn_down_elsewhere,
  )
  next = each(Step.enter, :turn_down, :strike_out, :take_back, :accept, :resend, :restart)
  play_steps([change, :pause, next])
}

test "a clerk's own changes neither stop them nor hide a later one" with scenarios, test_tabs {
  set_time_limit(5m)
  orders: [List<Step>] = [
    [:enter, :enter],
    [:turn_down],
    [:enter, :strike_out],
    [:enter, :enter, :strike_out, :enter],
    [:enter, :resend, :strike_out, :take_back],
    [:strike_out, :take_back],
  ]
  later = each(Step.pause, :give, :turn_down_elsewhere)
  play_steps(orders[each(0..orders.size)] + [later, :pause, :accept])
}
