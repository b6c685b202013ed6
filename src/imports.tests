import tasks
import server/scenarios { anonymous, checkpoint, kill, start, wait }
import ../share/payments { Amount, Terms }
import ./account
import ./cases
import ./cast {
  a_clerk, amend, ann_with, give, giving, import_lines, owed, resending, standing_of, striking_out,
}
import ./chase
import ./imports
import ./main { play }
import ./outcomes { Outcome }
import ./sample_lines { accepted, at_family_fund, back, for_person, report_of, self_managed, under }
import ./samples { family_fund, returned }

fn outcomes_in(preview: Preview) -> List<(Int, Outcome)> {
  preview.lines.map(line => (line.number, line.outcome))
}

test "the blank file can be imported as it is" with scenarios {
  play(() => {
    blank = a_clerk().get("/blank-results.csv").body
    expect blank.contains("Email,Name,Amount,") and blank.ends_with(",BSB,Account number\r\n")
    expect report.read("blank.csv", blank).rows.is_empty()
  })
}

test "a preview takes lines by date, shows problems first, and saves and mails nothing"
    with scenarios {
  play(() => {
    pat = a_clerk()
    ann = ann_with(pat, [100.00], resent: 1)
    (before, since) = (standing_of(ann), checkpoint())
    preview = pat.send(Server.imports.preview(report_of([
      back("100", member: "222", on: "28/2/2027") + under("ANN@Example.com"),
      accepted("100", "222"),
      back("5") + for_person("Bo Tran"),
      back("6") + for_person("Bo Tran") + under("BO@example.com"),
      accepted("7", "9") + for_person("Cy Ng"),
      back("lots"),
      back("8") + for_person("Admin"),
    ])))

    expect outcomes_in(preview) == [
      (7, :problem), (2, :new_return), (3, :accepted), (4, :new_return), (5, :new_return),
      (6, :not_being_chased), (8, :new_return),
    ]
    expect preview.invitees.map(it => "{it.name} {it.email}") == ["Bo Tran bo@example.com"]
    wait(1m)
    expect standing_of(ann) == before and since.outgoing_calls("MAIL").is_empty()
  })
}

test "until mail is set up, only a line that needs an invitation is a problem" with scenarios {
  scenarios.run(
    main.main,
    settings: ["ADMIN_EMAIL=admin@example.com", "ADMIN_PASSWORD=a-password", "MAIL_FROM=a@b.co"],
    () => {
      lines = report_of([for_person("Admin"), for_person("Bo Tran")])
      preview = account.signed_in("admin").send(Server.imports.preview(lines))
      expect outcomes_in(preview) == [(3, :problem), (2, :new_return)]
      expect preview.invitees.is_empty()
    },
  )
}

test "one file can have each outcome that changes nothing, an acceptance and a bounce"
    with scenarios {
  play(() => {
    pat = a_clerk()
    (ann, since) = (ann_with(pat, [100.00, 50.00], resent: 2), checkpoint())
    lines = [
      back("100", on: "26/2/2027"),
      accepted("100", "2 22"),
      back("50", member: "222", on: "26/2/2027") + [(:reason, "No such member")],
      accepted("300", "777") + for_person("Cy Ng"),
    ].map(cells => cells + [(:deadline, "")])
    expect outcomes_in(import_lines(pat, lines))
      == [(2, :already_recorded), (3, :accepted), (4, :came_back_again), (5, :not_being_chased)]
    expect standing_of(ann).outstanding == 50.00 and standing_of(ann).move == :employee
    expect give(ann, "222") fails e and e.message.contains("already come back")
    expect pat.send(Server.cases.history(ann.id))[..2].map(it => "{it.author}: {it.text} {it.note}")
      == [
        "Pat Rossi: $50.00 for 12 Feb 2027 came back again on 26 Feb 2027: Another reason. Imported from line 4 of results.csv. No such member",
        "Pat Rossi: The fund accepted $100.00 for 12 Feb 2027 on 26 Feb 2027. Imported from line 3 of results.csv. ",
      ]

    wait(1m)
    expect since.outgoing_calls("MAIL").is_empty() and pat.send(Server.people.list()).size == 3
    expect scenarios.count_writes_containing("cy@example.com") == 0
    expect scenarios.count_writes_containing("Cy Ng") == 0
  })
}

test "money that's accepted and then comes back closes one case and opens the next" with scenarios {
  play(() => {
    pat = a_clerk()
    ann = ann_with(pat, [100.00], resent: 1)
    lines = [back("100", member: "222", on: "28/2/2027"), accepted("100", "222")]
    expect outcomes_in(import_lines(pat, lines)) == [(2, :new_return), (3, :accepted)]
    expect pat.get("/returned-super.csv").body.lines()[1..].map(it => Text(it.split(',').list()[6]))
      == ["Came back after acceptance", "Not resent yet"]
    expect standing_of(ann).earlier_payments.size == 1
    expect outcomes_in(import_lines(pat, lines)) == [(2, :already_recorded), (3, :already_recorded)]
  })
}

test "lines that were struck out or changed aren't applied again, even after a restart"
    with scenarios {
  play(() => {
    pat = a_clerk()
    (ann, lines) = (ann_with(pat, []), [back("100"), back("40")])
    _ = import_lines(pat, lines)
    cast.strike_out(pat, ann, 1)
    amend(pat, ann, 0, was => Terms { ..was, amount: 120.00 })
    kill()
    start([])

    expect outcomes_in(import_lines(pat, lines, name: "again.csv"))
      == [(2, :problem), (3, :problem)]
    expect standing_of(ann).outstanding == 120.00
    pat.send(Server.returns.record(ann.id, returned(40.00)))
    expect outcomes_in(import_lines(pat, lines)) == [(2, :problem), (3, :problem)]
  })
}

test "a line whose amount is changed and then put back is already recorded again" with scenarios {
  play(() => {
    pat = a_clerk()
    (ann, lines) = (ann_with(pat, []), [back("100")])
    _ = import_lines(pat, lines)
    amend(pat, ann, 0, was => Terms { ..was, amount: 120.00 })
    expect outcomes_in(import_lines(pat, lines)) == [(2, :problem)]
    amend(pat, ann, 0, was => Terms { ..was, amount: 100.00 })
    expect outcomes_in(import_lines(pat, lines)) == [(2, :already_recorded)]
    expect standing_of(ann).outstanding == 100.00
  })
}

test "a line isn't applied again once its address has been mended, under either address"
    with scenarios {
  play(() => {
    pat = a_clerk()
    (typo, mended) = (for_person("Bo Tran") + under("Bo@exmaple.com"), for_person("Bo Tran"))
    _ = import_lines(pat, [typo])
    id = pat.send(Server.chase.list()).rows[0].id
    pat.send(Server.people.reinvite(id, "Bo Tran", "bo@example.com"))
    if each(false, true) {
      _ = pat.send(Server.people.invite("Bo Tran", "bo@exmaple.com", :employee))
      expect import_lines(pat, [typo]).lines[0].reason.contains("whose address has changed")
    } else {
      expect import_lines(pat, [typo]).lines[0].reason.contains("is now at bo@example.com")
    }

    expect outcomes_in(import_lines(pat, [mended])) == [(2, :already_recorded)]

    payment = pat.send(Server.cases.one(id)).standing.payments[0]
    pat.send(striking_out(id, payment))
    expect outcomes_in(import_lines(pat, [typo, mended])) == [(2, :problem), (3, :problem)]
    expect pat.send(Server.chase.list()).rows.is_empty()
  })
}

test "only payroll can preview or import" with scenarios {
  play(() => {
    pat = a_clerk()
    (ann, file) = (ann_with(pat, []), report_of([back("100")]))
    seen = Seen.of(pat.send(Server.imports.preview(file)))
    for (outsider, status) in [(ann.client, 403), (anonymous(), 401)] {
      expect outsider.post_call(Server.imports.preview(file)).status() == status
      expect outsider.post_call(Server.imports.confirm(file, seen)).status() == status
      expect outsider.get("/blank-results.csv").status() == status
    }

    expect standing_of(ann).payments.is_empty()
  })
}

test "a new service address gets past a fund that wasn't found, but not a closed account"
    with scenarios {
  (reason, is_taken) = each(("Account closed", false), ("Fund not found, or merged", true))
  play(() => {
    pat = a_clerk()
    ann = ann_with(pat, [])
    _ = import_lines(pat, [self_managed + [(:reason, reason)]])
    call = giving(ann, family_fund("12345678", esa: "OTHER"))
    if is_taken {
      ann.client.send(call)
    } else {
      expect ann.client.send(call) fails e and e.message.contains("only helps if the fund wasn't")
    }
  })
}

test "a closed self-managed fund is barred even if its line has N/A as its USI" with scenarios {
  play(() => {
    pat = a_clerk()
    ann = ann_with(pat, [])
    closed = at_family_fund("12345678") + [(:reason, "Account closed")]
    expect outcomes_in(import_lines(pat, [closed])) == [(2, :new_return)]
    expect standing_of(ann).last_return?.paid_to == family_fund("12345678", esa: "FLOW")

    call = giving(ann, family_fund("12345678", esa: "FLOW"))
    expect ann.client.send(call) fails e and e.message.contains("A number has to change")
    ann.client.send(giving(ann, family_fund("87654321", esa: "FLOW")))
    pat.send(resending(ann, [0]))

    answer = at_family_fund("87654321", usi: "none", member_number: "")
    if each(true, false) {
      _ = import_lines(pat, [accepted("100", "", on: "1/3/2027") + answer])
      expect standing_of(ann).move is none
    } else {
      again = back("100", on: "1/3/2027") + at_family_fund("87654321")
      expect outcomes_in(import_lines(pat, [again])) == [(2, :came_back_again)]
    }
  })
}

test "a line with a well-formed USI is from that member, whatever else it has" with scenarios {
  play(() => {
    pat = a_clerk()
    ann = ann_with(pat, [])
    _ = import_lines(pat, [at_family_fund("12345678", usi: "WAT0100AU", member_number: "111")])
    expect standing_of(ann).last_return?.paid_to.account == samples.member("111").account
  })
}

test "two clerks who confirm at once save one return, and send one invitation" with scenarios {
  play(() => {
    (clerks, since) = ([account.signed_in("admin"), a_clerk()], checkpoint())
    file = report_of([accepted("100", "222"), back("75") + for_person("Bo Tran")])
    confirming =
      clerks.map(it => Server.imports.confirm(file, Seen.of(it.send(Server.imports.preview(file)))))
    replies = simulate(only: [], () => tasks.map_index(2, i => clerks[i].post_call(confirming[i])))
    expect replies.map(reply => reply.status()).sorted() == [200, 400]
    rows = clerks[0].send(Server.chase.list()).rows
    expect rows.map(it => it.outstanding) == [75.00]
    expect clerks[0].send(Server.cases.history(rows[0].id)).size == 1
    wait(1m)
    expect since.outgoing_calls("MAIL bo@example.com").size == 1
  })
}

test "an import is saved whole or not at all, and once, through crashes and disk faults"
    with scenarios {
  play(() => {
    admin = account.signed_in("admin")
    file = report_of([for_person("Admin"), back("75") + for_person("Bo Tran")])
    call = Server.imports.confirm(file, Seen.of(admin.send(Server.imports.preview(file))))
    same_sender = admin.with_header("idempotency-key", "import")
    _ = simulate(() => same_sender.post_call(call))
    (owed, everyone) = (admin.send(Server.chase.list()).rows, admin.send(Server.people.list()))
    expect (owed.size, everyone.size) is (0, 1) | (2, 2)

    same_sender.send(call)
    kill()
    start([])
    rows = admin.send(Server.chase.list()).rows
    expect rows.map(it => it.outstanding) == [100.00, 75.00]
    for it in rows { expect admin.send(Server.cases.history(it.id)).size == 1 }
  })
}

test "a confirmation is refused unless it's for just what was previewed" with scenarios {
  play(() => {
    admin = account.signed_in("admin")
    bo = for_person("Bo Tran")
    seen = Seen.of(admin.send(Server.imports.preview(report_of([bo]))))
    is_invited_meanwhile = each(false, true)
    if is_invited_meanwhile {
      _ = admin.send(Server.people.invite("Bo Tran", "bo@example.com", :employee))
    }

    file = report_of([if is_invited_meanwhile { bo } else { bo + back("900") }])
    expect admin.send(Server.imports.confirm(file, seen)) fails e and e.code == "changed_elsewhere"
    expect admin.send(Server.chase.list()).rows.is_empty()
  })
}

test "two spellings of an address are one person just when accounts say so" with scenarios {
  (first, second, people) = each(
    ("zoé", "ZOE\u{301}", 1),
    ("ß", "ẞ", 1),
    ("ǰ", "J\u{30c}", 1),
    ("ΟΣ", "ος", 1),
    ("k", "\u{212a}", 2),
    ("s", "ſ", 2),
    ("ß", "ss", 2),
    ("İ", "i", 2),
    ("İ", "i\u{307}", 2),
    ("ﬁ", "fi", 2),
    ("ａ", "a", 2),
  )
  play(() => {
    admin = account.signed_in("admin")
    lines = [back("1") + under("{first}@example.com"), back("2") + under("{second}@example.com")]
    if each(false, true) { _ = import_lines(admin, lines[..1]) }
    _ = import_lines(admin, lines)
    expect admin.send(Server.chase.list()).rows.size == people
    expect outcomes_in(import_lines(admin, lines[1..])) == [(2, :already_recorded)]
  })
}
