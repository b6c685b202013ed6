// The page follows other people's changes. Nobody may act on one that they haven't been told of.
import test_tabs { BrowserTab, css }
import server/scenarios { TestClient, wait }
import ../share/funds { Details, Regulated }
import ./cases
import ./cast {
  Employee, a_clerk, bounce_again, entering, give, owed, resend, standing_of, turning_down,
}
import ./main { play }
import ./returns
import ./samples { member, returned }

table Decision | opener: Str            | saver: Str {
  resend       | "Mark as resent"       | "Save as resent"
  turn_down    | "Turn down details"    | "Ask for others"
  enter        | "Enter their details"  | "Save details"
  accept       | "The fund accepted it" | "Save as accepted"
  bounce       | "It came back again"   | "Save as returned"
}

fn fill_in(tab: BrowserTab, decision: Decision) {
  match decision {
    :turn_down => tab.type("What's wrong with them", "The fund has no such member")
    :enter => tab.type("Member number", "999")
    :bounce => tab.type("Why", "Account closed")
    :resend | :accept => {}
  }
}

type Change = replaced | turned_down_and_replaced | bounced_and_resent | another_resent

table concerns(change: Change, decision: Decision) -> Bool {
  :bounced_and_resent | _                             => true
  :another_resent     | :resend or :accept or :bounce => true
  :another_resent     | _                             => false
  _                   | :accept or :bounce            => false
  _                   | _                             => true
}

// The page is given time to draw each step.
fn make(change: Change, clerk: TestClient, employee: Employee) {
  match change {
    :replaced => {}
    :turned_down_and_replaced => clerk.send(turning_down(employee))
    :bounced_and_resent => bounce_again(clerk, employee, [0])
    :another_resent => resend(clerk, employee, [1])
  }

  wait(5s)
  if change is not :another_resent { give(employee, "333") }
  if change is :bounced_and_resent { resend(clerk, employee, [0]) }
  wait(5s)
}

test "a clerk's first press saves nothing if what they're deciding on has changed"
    with scenarios, test_tabs {
  set_time_limit(3m)
  (decision, change) = (each(Decision.all), each(Change.all))
  is_form_open = each(false, true)
  if not concerns(change, decision) { return }

  play(() => {
    pat = a_clerk()
    ann = owed(pat, "Ann", [returned(100.00), returned(20.00), returned(3.00)])
    give(ann, "222")
    resend(pat, ann, [0])
    tab = pat.open_tab("/cases/{ann.id}")
    if is_form_open { tab.click(decision.opener) }
    make(change, pat, ann)
    if not is_form_open { tab.click(decision.opener) }

    history = pat.send(Server.cases.history(ann.id))
    if tab.has_text(css("dialog"), "can no longer be used") {
      expect decision is :resend and is_form_open and not tab.is_visible(decision.saver)
      return
    }

    fill_in(tab, decision)
    tab.click(decision.saver)
    expect pat.send(Server.cases.history(ann.id)) == history
    expect tab.has_text(css("dialog"), "has changed since")

    tab.click(decision.saver)
    expect pat.send(Server.cases.history(ann.id)).size == history.size + 1
  })
}

test "a clerk isn't stopped by the first details of a case" with scenarios, test_tabs {
  play(() => {
    pat = a_clerk()
    ann = owed(pat, "Ann", [returned(100.00)])
    tab = pat.open_tab("/cases/{ann.id}")
    give(ann, "222")
    wait(5s)
    tab.click("Mark as resent")
    tab.click("Save as resent")
    expect standing_of(ann).move == :fund
  })
}

type DetailsForm = employees_own | entered_by_clerk | paid_to | paid_to_again

fn open_form(form: DetailsForm, clerk: TestClient, employee: Employee) -> BrowserTab {
  (tab, button) = match form {
    :employees_own => (employee.client.open_tab("/"), "Change my details")
    :entered_by_clerk => (clerk.open_tab("/cases/{employee.id}"), "Enter their details")
    :paid_to => (clerk.open_tab("/cases/{employee.id}/return"), "The corrected details")
    :paid_to_again =>
      (clerk.open_tab("/cases/{employee.id}/return"), "The details that last came back")
  }

  tab.click(button)
  tab
}

fn typed_details(tab: BrowserTab) -> List<Text> {
  ["Fund name", "Name on account", "Fund identifier (USI)", "Member number"].map(
    label => tab.value(label)
  )
}

test "no field of fund details changes unless the person changes it" with scenarios, test_tabs {
  play(() => {
    pat = a_clerk()
    ann = owed(pat, "Ann", [returned(100.00)])
    give(ann, "222")
    tab = open_form(each(DetailsForm.all), pat, ann)
    shown = typed_details(tab)

    account = Regulated { usi: "GUM0100AU", member_number: "9" }
    other = Details { fund_name: "Gum Super", member_name: "A Lee", account: :regulated(account) }
    pat.send(match each(0..3) {
      0 => entering(pat, ann.id, other)
      1 => turning_down(ann)
      else => Server.returns.record(ann.id, returned(20.00, paid_to: other))
    })

    wait(5s)
    expect typed_details(tab) == shown
  })
}

// When another clerk strikes out an amount, as seen by one who is entering details.
type Timing =
  | before_opening
  | before_typing
  | before_pressing
  | unheard_of
  | overtaking
  | after_saving

// The clerk keeps whatever the form starts with, or else has Bob's new number on a note.
test "no details that a clerk enters for a colleague's amount outlast its strike-out unawares"
    with scenarios, test_tabs {
  set_time_limit(3m)
  (timing, bobs_number) = (each(Timing.all), each("999", "111"))
  (has_his_new_details, label) = (each(false, true), each("Fund name", "Member number"))
  play(() => {
    (pat, kim) = (a_clerk(), a_clerk("Kim Ho"))
    ann = owed(pat, "Ann", [returned(100.00), returned(250.00, paid_to: member(bobs_number))])
    if has_his_new_details { cast.enter(kim, ann, member("998")) }
    tab = pat.open_tab("/cases/{ann.id}")
    strike_out_if(timing is :before_opening, kim, ann)
    tab.click("Enter their details")
    strike_out_if(timing is :before_typing, kim, ann)
    tab.type(label, "997")
    tab.type("Name on account", "Ann M Lee")
    if timing is :unheard_of { tab.set_network(:offline) }
    strike_out_if(timing is :before_pressing | :unheard_of, kim, ann)
    tab.set_network(if timing is :overtaking { :late_request(2s) } else { :ok })
    tab.click("Save details")
    strike_out_if(timing is :overtaking | :after_saving, kim, ann)
    expect standing_of(ann).move == :employee and standing_of(ann).correction is none

    if timing is not :after_saving {
      wait(1m)
      expect tab.has_text(css("dialog"), "has changed since")
        or tab.has_text(css("dialog"), "struck out")
      expect tab.value("Member number") is "111" | "997"
    }
  })
}

fn strike_out_if(is_now: Bool, clerk: TestClient, employee: Employee) {
  if not is_now { return }
  cast.strike_out(clerk, employee, 1)
  wait(5s)
}
