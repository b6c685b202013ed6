// The page follows other people's changes, and a clerk mustn't act on one that they haven't been
// told of. Every test of that is here, by what they're deciding. stale_calls.tests has the server's
// own check, and open_forms.tests has what becomes of a form's fields.
import test_tabs { BrowserTab, css }
import server/scenarios { TestClient, becomes_true, checkpoint, kill, start, wait }
import ../share/payments { Amount, Progress }
import ../share/wording
import ./account { sign_in_by_form, signed_in }
import ./cases
import ./cast {
  Employee, a_clerk, bounce_again, enter, give, giving, mix_up_with_bob, owed, resend,
  resent_to_bob, standing_of, strike_out, take_back, turning_down,
}
import ./clicks { enter_on, fix_mistake }
import ./main { play }
import ./people { invited }
import ./samples { member, named, returned }

// ## Each decision, against each change

table Decision | opener: Str            | saver: Str {
  resend       | "Mark as resent"       | "Save as resent"
  turn_down    | "Turn down details"    | "Ask for others"
  enter        | "Enter their details"  | "Save details"
  accept       | "The fund accepted it" | "Save as accepted"
  bounce       | "It came back again"   | "Save as returned"
}

fn fill_in(tab: BrowserTab, decision: Decision) {
  match decision {
    :turn_down => tab.type("What's wrong with them", "The fund has no such member")
    :enter => tab.type("Member number", "999")
    :bounce => tab.type("Why", "Account closed")
    :resend | :accept => {}
  }
}

type Change = replaced | turned_down_and_replaced | bounced_and_resent | another_resent

table concerns(change: Change, decision: Decision) -> Bool {
  :bounced_and_resent | _                             => true
  :another_resent     | :resend or :accept or :bounce => true
  :another_resent     | _                             => false
  _                   | :accept or :bounce            => false
  _                   | _                             => true
}

// The page is given time to draw each step.
fn make(change: Change, clerk: TestClient, employee: Employee) {
  match change {
    :replaced => {}
    :turned_down_and_replaced => clerk.send(turning_down(employee))
    :bounced_and_resent => bounce_again(clerk, employee, [0])
    :another_resent => resend(clerk, employee, [1])
  }

  wait(5s)
  if change is not :another_resent { give(employee, "333") }
  if change is :bounced_and_resent { resend(clerk, employee, [0]) }
  wait(5s)
}

test "a clerk's first press saves nothing if what they're deciding on has changed"
    with scenarios, test_tabs {
  set_time_limit(3m)
  (decision, change) = (each(Decision.all), each(Change.all))
  is_form_open = each(false, true)
  if not concerns(change, decision) { return }

  play(() => {
    pat = a_clerk()
    ann = owed(pat, "Ann", [returned(100.00), returned(20.00), returned(3.00)])
    give(ann, "222")
    resend(pat, ann, [0])
    tab = pat.open_tab("/cases/{ann.id}")
    if is_form_open { tab.click(decision.opener) }
    make(change, pat, ann)
    if not is_form_open { tab.click(decision.opener) }

    history = pat.send(Server.cases.history(ann.id))
    if tab.has_text(css("dialog"), "can no longer be used") {
      expect decision is :resend and is_form_open and not tab.is_visible(decision.saver)
      return
    }

    fill_in(tab, decision)
    tab.click(decision.saver)
    expect pat.send(Server.cases.history(ann.id)) == history
    expect tab.has_text(css("dialog"), "has changed since")

    tab.click(decision.saver)
    expect pat.send(Server.cases.history(ann.id)).size == history.size + 1
  })
}

// ## Entering or turning down details, while an amount is struck out

// When another clerk strikes out an amount, as seen by one who is entering details.
type Timing =
  | before_opening
  | before_typing
  | before_pressing
  | unheard_of
  | overtaking
  | after_saving

// The clerk keeps whatever the form starts with, or else has Bob's new number on a note.
test "no details that a clerk enters for a colleague's amount outlast its strike-out unawares"
    with scenarios, test_tabs {
  set_time_limit(3m)
  (timing, bobs_number) = (each(Timing.all), each("999", "111"))
  (has_his_new_details, label) = (each(false, true), each("Fund name", "Member number"))
  play(() => {
    (pat, kim) = (a_clerk(), a_clerk("Kim Ho"))
    ann = owed(pat, "Ann", [returned(100.00), returned(250.00, paid_to: member(bobs_number))])
    if has_his_new_details { enter(kim, ann, member("998")) }
    tab = pat.open_tab("/cases/{ann.id}")
    strike_out_if(timing is :before_opening, kim, ann)
    tab.click("Enter their details")
    strike_out_if(timing is :before_typing, kim, ann)
    tab.type(label, "997")
    tab.type("Name on account", "Ann M Lee")
    if timing is :unheard_of { tab.set_network(:offline) }
    strike_out_if(timing is :before_pressing | :unheard_of, kim, ann)
    tab.set_network(if timing is :overtaking { :late_request(2s) } else { :ok })
    tab.click("Save details")
    strike_out_if(timing is :overtaking | :after_saving, kim, ann)
    expect standing_of(ann).move == :employee and standing_of(ann).latest is not :given(_)

    if timing is not :after_saving {
      wait(1m)
      expect tab.has_text(css("dialog"), "has changed since")
        or tab.has_text(css("dialog"), "struck out")
      expect tab.value("Member number") is "111" | "997"
    }
  })
}

fn strike_out_if(is_now: Bool, clerk: TestClient, employee: Employee) {
  if not is_now { return }
  strike_out(clerk, employee, 1)
  wait(5s)
}

test "a clerk's open form is filled in afresh after another's strike-out, and their press is stopped"
    with scenarios, test_tabs {
  play(() => {
    (pat, kim) = (a_clerk(), a_clerk("Kim Ho"))
    ann = owed(pat, "Ann Lee", [
      returned(100.00),
      returned(250.00, paid_to: named("Bob Tran", "999")),
    ])
    tab = pat.open_tab("/cases/{ann.id}")
    tab.click("Enter their details")
    expect (tab.value("Name on account"), tab.value("Member number")) == ("Bob Tran", "999")

    strike_out(kim, ann, 1)
    wait(5s)
    expect (tab.value("Name on account"), tab.value("Member number")) == ("Ann Lee", "111")

    since = checkpoint()
    tab.type("Member number", "222")
    tab.click("Save details")
    wait(1m)
    expect tab.has_text(css("dialog"), "has changed since")
    expect standing_of(ann).latest is :none_yet and since.outgoing_calls("MAIL").is_empty()

    tab.click("Save details")
    expect standing_of(ann).latest.details() == member("222")
  })
}

test "a strike-out that withdraws nothing doesn't stop a clerk who is turning details down"
    with scenarios, test_tabs {
  play(() => {
    (pat, kim) = (a_clerk(), a_clerk("Kim Ho"))
    ann = owed(pat, "Ann Lee", [returned(100.00), returned(20.00)])
    give(ann, "222")
    tab = pat.open_tab("/cases/{ann.id}")
    tab.click("Turn down details")
    tab.type("What's wrong with them", "No such member")
    strike_out(kim, ann, 1)
    wait(5s)
    tab.click("Ask for others")
    expect standing_of(ann).move == :employee
  })
}

// ## Taking back a resend

test "a take-back that has come to withdraw details since its dialog opened is stopped"
    with scenarios, test_tabs {
  play(() => {
    (pat, kim) = (a_clerk(), a_clerk("Kim Ho"))
    ann = resent_to_bob(pat)
    take_back(kim, ann, 1)
    tab = pat.open_tab("/cases/{ann.id}")
    fix_mistake(tab, 100.00, "Take back the resend")
    is_overtaken = each(false, true)
    if is_overtaken {
      tab.set_network(:late_request(2s))
      tab.click("Take it back")
    }

    strike_out(kim, ann, 1)
    wait(5s)
    if not is_overtaken { tab.click("Take it back") }
    expect standing_of(ann).move == :fund and tab.has_text(css("dialog"), "also withdraws")
    tab.click("Take it back")
    expect standing_of(ann).move == :employee
  })
}

// ## Resending, if the details change once the form is open

test "details that are replaced or turned down can't be saved as resent, or swapped for the next"
    with scenarios, test_tabs {
  play(() => {
    pat = a_clerk()
    ann = owed(pat, "Ann", [returned(100.00)])
    give(ann, "222")
    tab = pat.open_tab("/cases/{ann.id}")
    tab.click("Mark as resent")
    if each(false, true) {
      pat.send(turning_down(ann))
      expect becomes_true(15s, () => tab.has_text(css("dialog"), "just been withdrawn"))
    }

    give(ann, "333")
    expect becomes_true(15s, () => tab.texts(css("mark")) == ["333"])
    expect tab.has_text(css("dialog"), "they've just been replaced")
    expect not tab.is_visible("Save as resent")
  })
}

test "a slow resend that's overtaken by a correction is refused, and the clerk is told"
    with scenarios, test_tabs {
  play(() => {
    pat = a_clerk()
    ann = owed(pat, "Ann", [returned(100.00)])
    give(ann, "222")
    tab = pat.open_tab("/cases/{ann.id}")
    tab.click("Mark as resent")
    tab.set_network(:late_request(2s))
    tab.click("Save as resent")
    give(ann, "333")
    wait(10s)
    expect tab.has_text(css("dialog"), "don't pay it twice") and standing_of(ann).move == :payroll
  })
}

// ## Resending, if they changed before it opened
// The clerk may have been away paying to the details that were on their screen.

// Resends the first amount that's back to the latest details, which takes two presses if it's
// stopped, and otherwise one.
fn resend_on(tab: BrowserTab, employee: Employee, is_stopped: Bool) {
  before = standing_of(employee)
  back = before.payments.filter(it => it.progress is :returned)
  tab.click("Mark as resent")
  for other in back[1..] { tab.click(wording.payment(other.last_return.terms)) }
  if is_stopped {
    tab.click("Save as resent")
    expect standing_of(employee) == before
    expect tab.has_text(css("dialog"), "Where to send this money has changed since you saw it")
      and tab.has_text(css("dialog"), "don't pay it twice")
  }

  tab.click("Save as resent")
  after = standing_of(employee).payments
  expect after.filter(it => it.progress is :returned) == back[1..]
  expect after.first_where(it => it.id == back[0].id)?.progress is some(:with_fund(sent))
    and sent.details == before.latest.details()
}

test "a clerk is stopped once if the details were replaced" with scenarios, test_tabs {
  is_withdrawn_first = each(false, true)
  play(() => {
    pat = a_clerk()
    ann = owed(pat, "Ann Lee", [returned(100.00)])
    if is_withdrawn_first { mix_up_with_bob(pat, ann) } else { give(ann, "222") }

    tab = pat.open_tab("/cases/{ann.id}")
    if is_withdrawn_first {
      strike_out(a_clerk("Raj"), ann, 1)
      wait(5s)
    }

    give(ann, "333")
    wait(5s)
    expect tab.texts(css("mark")) == ["333"]
    resend_on(tab, ann, is_stopped: true)
  })
}

test "that holds if they replaced them in another tab" with scenarios, test_tabs {
  play(() => {
    pat = a_clerk()
    ann = owed(pat, "Ann Lee", [returned(100.00)])
    give(ann, "222")
    (first, second) = (pat.open_tab("/cases/{ann.id}"), pat.open_tab("/cases/{ann.id}"))
    enter_on(second, "333")
    wait(5s)
    expect standing_of(ann).latest.details() == member("333")
    resend_on(first, ann, is_stopped: true)
  })
}

test "that holds however long it's been, and though they've marked an acceptance"
    with scenarios, test_tabs {
  (pause, is_own_change) = (each(9m, 11m, 2h), each(false, true))
  play(() => {
    pat = a_clerk()
    ann = owed(pat, "Ann Lee", [returned(100.00), returned(20.00)])
    give(ann, "222")
    resend(pat, ann, [0])
    tab = pat.open_tab("/cases/{ann.id}")
    if is_own_change { enter_on(tab, "333") } else { give(ann, "333") }
    wait(pause)
    tab.click("The fund accepted it")
    tab.click("Save as accepted")
    expect standing_of(ann).latest.details() == member("333")
    resend_on(tab, ann, is_stopped: not is_own_change)
  })
}

test "signing in again doesn't hide a change" with scenarios, test_tabs {
  play(() => {
    (pat, pat_id) = invited("Pat Rossi", :clerk)
    ann = owed(pat, "Ann Lee", [returned(100.00)])
    give(ann, "222")
    tab = pat.open_tab("/cases/{ann.id}")
    for is_disabled in [true, false] {
      signed_in("admin").send(Server.people.set_disabled(pat_id, is_disabled))
      wait(1m)
    }

    give(ann, "333")
    sign_in_by_form(tab, "pat", "a-password")
    wait(5s)
    resend_on(tab, ann, is_stopped: true)
  })
}

test "a case that's left and opened again starts afresh" with scenarios, test_tabs {
  play(() => {
    pat = a_clerk()
    ann = owed(pat, "Ann Lee", [returned(100.00)])
    give(ann, "222")
    tab = pat.open_tab("/cases/{ann.id}")
    is_seen_first = each(false, true)
    if is_seen_first { give(ann, "333") }
    wait(5s)
    tab.click(css("nav a", text: "Chase list"))
    if not is_seen_first { give(ann, "333") }
    wait(5s)
    tab.back()
    wait(5s)
    resend_on(tab, ann, is_stopped: false)
  })
}

test "the first details of a case don't stop a clerk, but the next do" with scenarios, test_tabs {
  (is_entered, pause, has_next) = (each(false, true), each(0s, 5s), each(false, true))
  play(() => {
    pat = a_clerk()
    ann = owed(pat, "Ann Lee", [returned(100.00)])
    tab = pat.open_tab("/cases/{ann.id}")
    if is_entered { enter_on(tab, "222") } else { give(ann, "222") }
    wait(pause)
    if has_next { give(ann, "333") }
    wait(5s)
    resend_on(tab, ann, is_stopped: has_next)
  })
}

// ## Resending, whatever happens while the case is open

type Step =
  // Someone else changes the details.
  | give
  | give_and_give_back
  | give_while_offline
  | give_during_a_save
  | turn_down_elsewhere
  // The clerk does something on their screen.
  | enter
  | turn_down
  | strike_out
  | take_back
  | accept
  | resend
  // Nobody does anything.
  | pause
  | restart

type FewSteps = List<Step> where it.size <= 6

// `is_untold` is whether someone else has changed the details since the clerk was last stopped.
data Scene { ann: Employee, kim: TestClient, tab: BrowserTab, is_untold: Bool = false }

fn Scene.last_amount(self, is_match: fn(Progress) -> Bool) -> Amount? {
  standing_of(@ann).payments.last_where(it => is_match(it.progress))?.last_return.terms.amount
}

// The other forms have their own checks, which may take a second press.
fn Scene.save(self, label: Str) {
  @tab.click(label)
  if @tab.is_visible(label) { @tab.click(label) }
  expect @tab.count(css("dialog")) == 0
}

fn Scene.take_step(edit self, step: Step) {
  before = standing_of(@ann)
  number = "9{before.revision.given}"  // one that she has never had
  is_last_back = before.payments.count(it => it.progress is :returned) == 1
  match step {
    :give => give(@ann, number)
    :give_and_give_back => {
      give(@ann, number)
      if before.latest is :given(was) { @ann.client.send(giving(@ann, was.details)) }
    }
    :give_while_offline => {
      @tab.set_network(:offline)
      give(@ann, number)
      wait(11m)
      @tab.set_network(:ok)
      wait(1m)
    }
    :give_during_a_save => {
      @tab.type("Note", "Paying now")
      @tab.set_network(:late_request(2s))
      @tab.click("Add note")
      give(@ann, number)
    }
    :turn_down_elsewhere if before.latest is :given(_) => @kim.send(turning_down(@ann))
    :enter => {
      @tab.click("Enter their details")
      @tab.type("Member number", number)
      @save("Save details")
    }
    :turn_down if before.move == :payroll => {
      @tab.click("Turn down details")
      @tab.type("What's wrong with them", "No such member")
      @save("Ask for others")
    }
    :strike_out if not is_last_back and @last_amount(it => it is :returned) is some(amount) => {
      fix_mistake(@tab, amount, "Strike out")
      @save("Strike it out")
    }
    :take_back if @last_amount(it => it is :with_fund(_)) is some(amount) => {
      fix_mistake(@tab, amount, "Take back the resend")
      @save("Take it back")
    }
    :accept if @last_amount(it => it is :with_fund(_)) is not none => {
      @tab.click("The fund accepted it")
      @save("Save as accepted")
    }
    :resend if before.move == :payroll and not is_last_back => @resend_one()
    :pause => {
      @tab.hide()
      wait(11m)
      @tab.show()
    }
    :restart => {
      kill()
      start([])
      wait(1m)
    }
    else => return
  }

  wait(5s)
  if step is :give | :give_and_give_back | :give_while_offline | :give_during_a_save
      | :turn_down_elsewhere {
    @is_untold = true
  }
}

fn Scene.resend_one(edit self) {
  resend_on(@tab, @ann, is_stopped: @is_untold)
  @is_untold = false
}

// Ann's $100 is with the fund at 222, and her other amounts are back. It ends with a resend.
fn play_steps(steps: [Step]) {
  play(() => {
    (pat, kim) = (a_clerk(), signed_in("admin"))
    ann = owed(pat, "Ann Lee", [returned(100.00), returned(20.00), returned(3.00), returned(4.00)])
    give(ann, "222")
    resend(pat, ann, [0])
    var scene = Scene { ann, kim, tab: pat.open_tab("/cases/{ann.id}") }
    for step in steps { scene.take_step(step) }
    if standing_of(ann).move != :payroll { scene.take_step(:enter) }
    scene.resend_one()
  })
}

test "a resend is stopped once just when someone else has changed the details" (steps: FewSteps)
    with scenarios, test_tabs {
  set_time_limit(5m)
  play_steps(steps)
}

// A scene gets few generated runs, so these try each change against each thing that could hide it.
test "nothing that follows a change hides it" with scenarios, test_tabs {
  set_time_limit(5m)
  change = each(
    Step.give, :give_and_give_back, :give_while_offline, :give_during_a_save, :turn_down_elsewhere,
  )
  next = each(Step.enter, :turn_down, :strike_out, :take_back, :accept, :resend, :restart)
  play_steps([change, :pause, next])
}

test "a clerk's own changes neither stop them nor hide a later one" with scenarios, test_tabs {
  set_time_limit(5m)
  orders: [List<Step>] = [
    [:enter, :enter],
    [:turn_down],
    [:enter, :strike_out],
    [:enter, :enter, :strike_out, :enter],
    [:enter, :resend, :strike_out, :take_back],
    [:strike_out, :take_back],
  ]
  later = each(Step.pause, :give, :turn_down_elsewhere)
  play_steps(orders[each(0..orders.size)] + [later, :pause, :accept])
}
