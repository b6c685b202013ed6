// What a clerk does on a case's screen.
import test_tabs { BrowserTab }
import ../share/payments { Amount }
import ../share/wording

pub fn enter_on(tab: BrowserTab, member_number: Str) {
  tab.click("Enter their details")
  tab.type("Member number", member_number)
  tab.click("Save details")
}

// Opens a take-back's or a strike-out's dialog and gives a reason, but doesn't confirm.
pub fn fix_mistake(tab: BrowserTab, amount: Amount, action: Str) {
  tab.click("Fix a mistake in {wording.dollars(amount)} for 12 Feb 2027")
  tab.click(action)
  tab.type("What went wrong", "It was Bob's")
}
