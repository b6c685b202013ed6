import test_tabs { css }
import server/scenarios
import ./cast { a_clerk, accept, accepting, give, owed, resend }
import ./main { play }
import ./returns
import ./samples { member, returned }

test "closed cases are listed newest first, and stay when a new one opens"
    with scenarios, test_tabs {
  play(() => {
    pat = a_clerk()
    tab = pat.open_tab("/closed")
    expect tab.is_visible("No closed cases yet")

    ann = owed(pat, "Ann", [returned(100.00, "2027-02-26"), returned(20.50, "2027-02-26")])
    (bo, cy) =
      (owed(pat, "Bo", [returned(7.00)]), owed(pat, "Cy", [returned(8.00), returned(9.00)]))
    for employee in [copy ann, copy bo, copy cy] { give(employee, "222") }
    resend(pat, ann, [0, 1])
    pat.send(accepting(ann, [0], on: "2027-02-27"))
    pat.send(accepting(ann, [1], on: "2027-02-26"))
    for employee in [bo, cy] {
      resend(pat, employee, [0])
      accept(pat, employee, [0])
    }

    pat.send(Server.returns.record(ann.id, returned(5.00, paid_to: member("222"))))
    tab.reload()
    expect tab.texts(css("tbody .row-link")) == ["Bo", "Ann"]
    expect tab.texts(css("tbody td:not(:first-child)")).chunks(4).map(cells => cells.join(" | "))
      == [
        "1 Mar 2027 | Wattle Super, member 222 | In time | $7.00 1 payment",
        "27 Feb 2027 | Wattle Super, member 222 | 1 late | $120.50 2 payments",
      ]

    tab.click("Ann")
    expect tab.texts(css("[aria-label='Payments'] .amount")) == ["$5.00"]
    expect tab.texts(css("[aria-label='Earlier payments'] .amount")) == ["$100.00", "$20.50"]
  })
}
