import tasks
import test_tabs { css }
import server/scenarios { kill, start }
import ./cases
import ./cast {
  a_clerk, accept, accepting, bouncing, give, giving, owed, resend, resending, standing_of,
}
import ./main { play }
import ./samples { day, member, returned }

test "a case closes only when the last amount is accepted" with scenarios {
  play(() => {
    pat = a_clerk()
    ann = owed(pat, "Ann", [returned(100.00), returned(20.00)])
    give(ann, "222")
    resend(pat, ann, [0, 1])
    accept(pat, ann, [0])
    expect standing_of(ann).move == :fund and standing_of(ann).outstanding == 20.00
    accept(pat, ann, [1])
    expect standing_of(ann).move is none
    expect pat.send(Server.cases.history(ann.id))[..3].map(entry => entry.text) == [
      "The fund accepted $20.00 for 12 Feb 2027 on 1 Mar 2027. That closed the case.",
      "The fund accepted $100.00 for 12 Feb 2027 on 1 Mar 2027.",
      "Resent $100.00 for 12 Feb 2027 and $20.00 for 12 Feb 2027 on 26 Feb 2027 to Wattle Super, member 222.",
    ]
  })
}

test "if one ticked amount is refused, none is saved" with scenarios {
  play(() => {
    pat = a_clerk()
    ann = owed(pat, "Ann", [returned(100.00), returned(20.00)])
    give(ann, "222")
    expect pat.send(resending(ann, [0, 0])) fails e and e.message.contains("twice")
    expect pat.send(resending(ann, [])) fails e and e.message == "Tick at least one amount."
    resend(pat, ann, [0])
    expect pat.send(accepting(ann, [0, 1])) fails e and e.message.contains("hasn't been resent")
    expect standing_of(ann).outstanding == 120.00
  })
}

test "each step's date is between the last step's and today" with scenarios {
  play(() => {
    pat = a_clerk()
    ann = owed(pat, "Ann", [returned(100.00)])
    give(ann, "222")
    expect pat.send(resending(ann, [0], on: each("2027-02-23", "2027-03-02"))) fails e
      and e.field == "sent_on"
    resend(pat, ann, [0])
    expect pat.send(accepting(ann, [0], on: "2027-02-25")) fails e and e.field == "accepted_on"
    expect pat.send(bouncing(ann, [0], on: "2027-02-25")) fails e
      and e.field == "bounce.returned_on"
  })
}

// A clerk may have had them by phone, and paid days before typing them in.
test "a resend may be dated before its details were typed in, and the history has both dates"
    with scenarios {
  play(() => {
    pat = a_clerk()
    ann = owed(pat, "Ann", [returned(100.00)])
    give(ann, "222")
    pat.send(resending(ann, [0], on: "2027-02-24"))
    [resent, corrected, _] = pat.send(Server.cases.history(ann.id)) else panic("three entries")
    expect resent.text.contains("on 24 Feb 2027") and dates.today(corrected.at) == day("2027-03-01")
  })
}

test "an employee can't resend or settle even their own amount" with scenarios {
  play(() => {
    pat = a_clerk()
    ann = owed(pat, "Ann", [returned(100.00), returned(20.00)])
    give(ann, "222")
    resend(pat, ann, [0])
    for call in [resending(ann, [1]), accepting(ann, [0]), bouncing(ann, [0])] {
      expect ann.client.send(call) fails e and e.kind is :forbidden
    }
  })
}

// These two have different people, which makes each run long. So each of them gets to start first,
// and races.tests has shorter scenes that are tried in more orders.
test "of three clerks who resend an amount at once, one succeeds" with scenarios {
  play(() => {
    clerks = ["Pat", "Quinn", "Raj"].map(name => a_clerk(name))
    ann = owed(clerks[0], "Ann", [returned(100.00)])
    give(ann, "222")
    call = resending(ann, [0])
    first = each(0..3)
    replies =
      simulate(only: [], () => tasks.map_index(3, i => clerks[(first + i) % 3].post_call(call)))
    expect replies.count(reply => reply.status() < 300) == 1
  })
}

test "a resend that races a correction is saved only if it comes first" with scenarios {
  play(() => {
    pat = a_clerk()
    ann = owed(pat, "Ann", [returned(100.00)])
    give(ann, "222")
    var racers = [(copy pat, resending(ann, [0])), (copy ann.client, giving(ann, member("333")))]
    if each(false, true) { racers.reverse() }
    _ = simulate(only: [], () => tasks.map_index(2, i => racers[i].0.post_call(racers[i].1)))
    kinds = pat.send(Server.cases.history(ann.id)).map(entry => entry.kind)
    expect kinds[..] is [:corrected, :resent, :corrected, :returned]
      | [:corrected, :corrected, :returned]
  })
}

test "a resend is saved once, through crashes, disk faults and a restart" with scenarios {
  play(() => {
    pat = a_clerk()
    ann = owed(pat, "Ann", [returned(100.00)])
    give(ann, "222")
    (same_sender, call) = (pat.with_header("idempotency-key", "resend"), resending(ann, [0]))
    _ = simulate(() => same_sender.post_call(call))
    same_sender.send(call)
    kill()
    start([])
    expect standing_of(ann).move == :fund
    expect pat.send(Server.cases.history(ann.id)).count(entry => entry.kind is :resent) == 1
  })
}

// ## Through the page

test "a clerk resends some amounts, sees one bounce, and closes the case at the second try"
    with scenarios, test_tabs {
  play(() => {
    pat = a_clerk()
    ann = owed(pat, "Ann", [returned(100.00), returned(20.00)])
    give(ann, "222")
    tab = pat.open_tab("/cases/{ann.id}")
    tab.click("Copy Member number")
    expect tab.copied() == "222"
    tab.click("Mark as resent")
    tab.click("$20.00 for 12 Feb 2027")
    tab.type("Reference (optional)", "CH-77")
    tab.click("Save as resent")
    expect tab.texts(css("aside li p"))[0]
      == "Resent $100.00 for 12 Feb 2027 on 1 Mar 2027 to Wattle Super, member 222."
    expect tab.is_visible("Reference CH-77")
    expect tab.has_text(
      css(".banner"),
      "$120.00 is outstanding. Pay $20.00 to the corrected details",
    )

    tab.click("It came back again")
    tab.type("Why", "Account closed")
    tab.click("Save as returned")
    expect tab.has_text(css(".banner"), "Ann's move") and not tab.is_visible("Mark as resent")

    give(ann, "333")
    tab.reload()
    tab.click("Mark as resent")
    tab.click("Save as resent")
    expect tab.has_text(css(".banner"), "The fund's move")
    tab.click("The fund accepted it")
    tab.click("Save as accepted")
    expect tab.texts(css(".banner h2")) == ["Closed: every amount has been accepted"]
    tab.click(css("nav a", text: "Chase list"))
    expect tab.is_visible("Nobody to chase")
  })
}
