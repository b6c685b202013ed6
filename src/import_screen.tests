import test_tabs { BrowserTab, css }
import server/scenarios { anonymous, becomes_true, checkpoint, wait }
import ./cases
import ./cast { a_clerk, ann_with, standing_of, take_back }
import ./chase
import ./clicks { choose, previewing }
import ./main { play }
import ./people
import ./sample_lines { accepted, back, csv_of, for_person }

fn column(tab: BrowserTab, number: Int) -> List<Text> {
  tab.texts(css("tbody td:nth-child({number})"))
}

test "a file from Excel is previewed, imported, and then already recorded"
    with scenarios, test_tabs {
  text = """
    \u{feff}TFN,Member number,USI,Name on account,Fund,Reason,Date,Result,Deadline,Payday,Amount,Name,Email
    123456782,111,WAT0100AU,Ann Lee,Wattle Super,Member number not found,24/2/2027,Returned,10/3/2027,12/2/2027,412.50,Ann Lee,ANN@example.com
    876543210,555,WAT0100AU,Bo Tran,Wattle Super,account closed,24/2/2027,Returned,10/3/2027,12/2/2027,"$1,250.00",Bo Tran,bo@example.com
    876543210,555,WAT0100AU,Bo Tran,Wattle Super,Gateway error 17,24/2/2027,Returned,9/2/2027,2027-01-29,88.20,Bo Tran,bo@example.com
    ,,,,,,,,,,,,

    """.replace("\n", "\r\n")
  play(() => {
    pat = a_clerk()
    (_, since) = (ann_with(pat, []), checkpoint())
    tab = previewing(pat, text)
    expect tab.texts(css("tbody tr")) == [
      "2 Ann Lee ANN@example.com $412.50 for 12 Feb 2027 New return",
      "3 Bo Tran bo@example.com $1,250.00 for 12 Feb 2027 New return",
      "4 Bo Tran bo@example.com $88.20 for 29 Jan 2027 New return",
    ]
    expect tab.texts(css(".stats > div"))[..2] == ["Problem 0 $0.00", "New return 3 $1,750.70"]
    expect tab.is_visible("1 person to be invited") and tab.is_visible("Bo Tran (bo@example.com)")
    wait(1m)
    expect pat.send(Server.chase.list()).rows.is_empty() and since.outgoing_calls("MAIL").is_empty()
    expect scenarios.count_writes_containing("Bo Tran") == 0

    tab.click("Confirm import")
    expect tab.is_visible("Saved 3 lines.") and not tab.is_visible("Confirm import")
    rows = pat.send(Server.chase.list()).rows
    expect rows.map(it => "{it.name} {it.outstanding} {it.deadline}")
      == ["Bo Tran 1338.20 2027-02-09", "Ann Lee 412.50 2027-03-10"]
    expect pat.send(Server.cases.one(rows[0].id)).standing.payments.map(it => {
      "{it.last_return.bounce.reason.label}: {it.last_return.bounce.message}"
    }) == ["Another reason: Gateway error 17", "Account closed: "]

    choose(tab, text)
    expect column(tab, 4) == List.filled(3, Text("Already recorded"))
    tab.click("Confirm import")
    expect pat.send(Server.chase.list()).rows == rows
    expect pat.send(Server.cases.history(rows[0].id)).size == 2
    wait(1m)
    expect since.outgoing_calls("MAIL").size == 1
    expect since.outgoing_calls("MAIL bo@example.com").size == 1
    expect scenarios.count_writes_containing("Bo Tran") > 0
    expect scenarios.count_writes_containing(each("123456782", "876543210")) == 0
  })
}

test "problems come first, each with its reason, and stay once the rest is imported"
    with scenarios, test_tabs {
  play(() => {
    pat = a_clerk()
    (ann, on) = (ann_with(pat, [50.00, 100.00], resent: 1), "26/2/2027")
    tab = previewing(pat, csv_of([
      accepted("100", "222"),
      accepted("50", "333"),
      back("50", member: "333", on: on),
      back("70", on: on) + [(:name, "Bob Tran")],
      back("80", on: "2/3/2027"),
      back("90", on: on) + [(:payday, "30/2/2027")],
      back("60", on: on),
      back("60", on: on),
    ]))

    outcomes: List<Text> = [
      "Problem That amount isn't marked as resent, so the fund can't have accepted it.",
      "Problem That amount was resent to other details: Wattle Super, member 222.",
      "Problem $50.00 for 12 Feb 2027 is already recorded. If it has come back again, mark that on their case. If this is a second contribution, add it to that amount, or if that's been resent, record this one in two unequal parts.",
      "Problem Name: That address is Ann Lee's, but the line has \"Bob Tran\".",
      "Problem Date: That day hasn't come yet.",
      "Problem Payday: It needs a real date, written as 2027-02-12 or 12/2/2027.",
      "Problem Line 8 has the same return. If this is a second contribution, add it to that amount by hand.",
      "New return",
    ]
    expect column(tab, 1) == ["2", "3", "4", "5", "6", "7", "9", "8"] and column(tab, 4) == outcomes
    expect tab.texts(css(".stats > div"))[..2] == ["Problem 7 $500.00", "New return 1 $60.00"]
    tab.click("Confirm import")
    expect standing_of(ann).outstanding == 210.00 and column(tab, 4) == outcomes
    expect tab.is_visible("Saved 1 line. The problems below are still to be dealt with.")
  })
}

test "if an outcome changes after the preview, nothing is saved and there's a new one"
    with scenarios, test_tabs {
  play(() => {
    (pat, sam) = (a_clerk(), a_clerk(name: "Sam Wu"))
    (ann, since) = (ann_with(pat, [100.00], resent: 1), checkpoint())
    text = csv_of([accepted("100", "222"), back("75") + for_person("Bo Tran")])
    tab = previewing(pat, text)
    take_back(sam, ann, 0)
    wait(5s)
    expect tab.texts(css("tbody .badge")) == ["Accepted", "New return"]

    tab.click("Confirm import")
    expect tab.has_text(css(".alert"), "nothing was saved or mailed")
    expect tab.texts(css("tbody .badge")) == ["Problem", "New return"]
    wait(1m)
    expect since.outgoing_calls("MAIL").is_empty() and pat.send(Server.people.list()).size == 4

    // The reply to the first confirmation is lost, so it's sent again.
    other = previewing(sam, text)
    tab.set_network(:lost_reply(1))
    tab.click("Confirm import")
    other.click("Confirm import")
    expect becomes_true(30s, () => tab.is_visible("Imported results.csv"))
    expect other.texts(css("tbody .badge")) == ["Problem", "Already recorded"]
    bo = pat.send(Server.chase.list()).rows[1]
    expect bo.outstanding == 75.00 and pat.send(Server.cases.history(bo.id)).size == 1
    wait(1m)
    expect since.outgoing_calls("MAIL").size == 1
  })
}

test "a file that's refused says why, and takes the last preview away" with scenarios, test_tabs {
  play(() => {
    tab = previewing(a_clerk(), csv_of([]))
    expect tab.is_visible("The file has only its headings.")
    choose(tab, csv_of([back("1")]).replace("Payday", "When"))
    expect tab.texts(css(".alert")) == ["That file is missing a heading: Payday."]
    expect not tab.is_visible("Confirm import")
    choose(tab, csv_of(List.filled(2_001, back("1"))))
    expect tab.texts(css(".alert")) == ["That file has more than 2,000 lines. Split it up."]
  })
}

test "an employee or a visitor isn't offered an import" with scenarios, test_tabs {
  play(() => {
    expect ann_with(a_clerk(), []).client
      .open_tab("/import")
      .is_visible("Only payroll can import results.")
    expect anonymous().open_tab("/import").is_visible("Sign in")
  })
}

test "a file of 2,000 new returns for 500 new people is imported" with scenarios, test_tabs {
  set_time_limit(2m)
  lines = List.filled_by(2_000, n => back("{1 + n % 4}") + for_person("P{n / 4} Smith"))
  play(() => {
    pat = a_clerk()
    tab = previewing(pat, csv_of(lines))
    expect tab.texts(css(".stats > div"))[1] == "New return 2,000 $5,000.00"
    expect tab.is_visible("500 people to be invited")
    tab.click("Confirm import")
    expect pat.send(Server.chase.list()).rows.map(row => row.outstanding) == List.filled(500, 10.00)
  })
}
