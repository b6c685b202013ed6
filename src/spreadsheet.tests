import server/scenarios { anonymous }
import ./cast { a_clerk, accept, give, owed, resend }
import ./main { play }
import ./samples { returned }

test "the spreadsheet has every amount by deadline, and is only for payroll" with scenarios {
  play(() => {
    pat = a_clerk()
    ann = owed(pat, "Ann", [returned(1_000.50, "2027-02-27"), returned(20.00, "2027-03-09")])
    give(ann, "222")
    resend(pat, ann, [0, 1])
    accept(pat, ann, [0])
    _ = owed(pat, "Bo Ng", [returned(3.00, "2027-03-05")])

    expect pat.get("/returned-super.csv").body.lines()[1..] == [
      "Ann,1000.50,2027-02-12,2027-02-27,2027-02-24,Member number not found,Accepted,2027-02-26,2027-03-01",
      "Bo Ng,3.00,2027-02-12,2027-03-05,2027-02-24,Member number not found,Not resent yet,,",
      "Ann,20.00,2027-02-12,2027-03-09,2027-02-24,Member number not found,With the fund,2027-02-26,",
    ]
    expect ann.client.get("/returned-super.csv").status() == 403
    expect anonymous().get("/returned-super.csv").status() == 401
  })
}
