// What a clerk does on a screen.
import test_tabs { BrowserTab, css }
import server/scenarios { TestClient }
import ../share/payments { Amount }
import ../share/wording

pub fn enter_on(tab: BrowserTab, member_number: Str) {
  tab.click("Enter their details")
  tab.type("Member number", member_number)
  tab.click("Save details")
}

// Opens a take-back's or a strike-out's dialog and gives a reason, but doesn't confirm.
pub fn fix_mistake(tab: BrowserTab, amount: Amount, action: Str) {
  tab.click("Fix a mistake in {wording.dollars(amount)} for 12 Feb 2027")
  tab.click(action)
  tab.type("What went wrong", "It was Bob's")
}

// Chooses a file with this text to import.
pub fn choose(tab: BrowserTab, text: Str) {
  tab.add_file("results.csv", "text/csv", text.bytes)
  tab.type(css("input[type=file]"), "results.csv")
}

pub fn previewing(clerk: TestClient, text: Str) -> BrowserTab {
  tab = clerk.open_tab("/chase")
  tab.click("Import results")
  choose(tab, text)
  tab
}
