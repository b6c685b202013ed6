# Reviews

## 9 January 2027, of 50da316

I read the server, the page and the claims, and then drove the built server, the page in scenes, and Chromium. I tried:
- carrying details over at 0, 90 and 91 days, after strike-outs and replacements, with racing returns, and a kill and restart;
- imports with odd addresses, amounts, dates, line endings and quotes, a file cut short or repeated, and 2,000 new people;
- payroll's lists, cases, spreadsheet and preview as an employee, the lists and spreadsheet as a visitor, and invitations across ranks;
- paging, sorting, and a page left open overnight.

I found three small bugs. None loses money or data, and none is in carrying details over. I didn't try a failing mail relay.

Below, a return is Ann Lee's, from member 111 as "Member number not found", unless it says otherwise.

### Bugs, worst first

**1. A mistyped invitation to an administrator can't be mended.**
- Input: an administrator invites Kim Ho as an administrator at kim@exmaple.com. On People they choose "Invite again", type kim@example.com, and press Send.
- Right answer: the address is mended, and the old link stops working. NOTES.md says "A name or an address can be mended until its invitation is used", and the dialog offers it.
- What it did: "You don't have permission to do that." The old link still worked, and I signed in with it as an administrator. Withdrawing the invitation works, as does demoting Kim first, but the refusal suggests neither.

**2. A colleague's withdrawn details count as the employee's answer to her reminders.**
- Input: Ann has $100 back, and is emailed a reminder. That day, a clerk records Bob's $250 on her case, enters his details, and strikes the $250 out, which withdraws them. The clerk then emails Ann a reminder again.
- Right answer: she has one reminder, none is due, and the second email is refused. She has given nothing, and NOTES.md allows "at most one unanswered reminder a day".
- What it did: after the strike-out her case had no reminders, and one due. The second email was sent.

**3. A reminder that's logged late counts against details that were given after it.**
- Input: Ann has $100 back. She gives 222 on 9 January, and a clerk turns it down. The clerk then logs a phone call that was made on 8 January.
- Right answer: a reminder is still due. NOTES.md says that one is due "if they've had none since they last gave details".
- What it did: it counted the call as unanswered, and said that none was due. Turning details down mails nobody, so nothing prompts anyone to tell Ann until three days after that call.

### For the owner to decide

I saw each of these. They follow the rules as written, but could hurt someone. Those that could misdirect money are first.

1. **A clerk alone can redirect the super of someone who has never signed in.** The clerk used "Invite again" with a second address of their own, signed in, and gave member 777. The history has the change of address, but then says "from the employee", under Ann's name. Nothing was mailed to Ann.
2. **A colleague's details can be carried over.** Bob's $250 was recorded on Ann's case, resent to his 999, and marked as accepted. Ann's next return started with "Bob Tran", 999, and it was payroll's move to resend there. That return also filed the old case, so the acceptance can't be taken back. Even once the details are turned down, she's still sent his name and number with the earlier payment.
3. **A colleague's details can outlast the strike-out.** Ann's $100 and Bob's $250 were both marked as resent to his 999. The clerk took back his resend, struck out his amount, and then took back hers. His details stayed on her case, and it was payroll's move to resend to them.
4. **An import can reopen money that the fund holds.** $100 was typed as back from 112, a slip for 111. It was resent to 222 that day, and accepted. The report has it Returned from 111, dated a day later. That's a plain "New return", so $100 is outstanding again. The accepted one reads "Came back after acceptance", though it never came back from 222. A second $100 for that payday, back from another fund, does the same. When I resent that one to 222, its Accepted line read "Already recorded", and it stayed with the fund.
5. **Adding two equal contributions together, as the app advises, lets an import add a third.** A file has $100 Returned twice. The clerk imports it, and changes the $100 to $200. A later report has the line with another Date. It's a "New return", and Ann is owed $300. So she is if the $200 was typed in before the first import.
6. **Details that bounced can stay usable.**
   - After "Account closed" was imported from 4471, 004471 was taken as a correction.
   - A file that was cut off in its last line, at 44 for 4471, was imported with no warning. The whole line was then refused as a duplicate, and 4471 was taken.
   - A Reason of "Member account closed" counts as "Another reason", so 111 was taken again as "Ann M Lee".
   - After "Member number not found", 111 was taken again as "Ann Leé", and with a Cyrillic А.
7. **A second contribution in a later file reads "Already recorded",** if its sum, payday and details are the same, so nobody chases it.
8. **A part that comes back is counted twice.** $40 of an accepted $100 came back. The closed case still has $100, and $40 is outstanding.
9. **Ann can't see why her correction bounced, once another pay comes back.** Her 333 bounced with the fund's words "We have Ann M Lee". The next pay came back from 111 a day later. Her screen says that 333 "Came back too", but its only reason is 111's "Member number not found".
10. **Nothing is carried over in some cases that the ticket would carry.** This bears on the first question in NOTES.md. Money was accepted at 333, and a day later at 222, which 333 had replaced. The next case started with neither. It also started with nothing after a colleague's amount and details were entered on her file and struck out. She's then chased for details again.

## 9 January 2027, again, of 35f3832

The code is the same as in the review above, so I looked elsewhere, with the built server and the page in scenes. I tried:
- a mail relay that's down or refuses an address, a restart with mail waiting, and no mail settings;
- two clerks on one case, with dialogs left open, hidden and offline tabs, a demotion, and another person signing in;
- expired, disabled and clashing invitations, and imports after an address was mended;
- amounts typed in four browser languages, formulas as names in the spreadsheet, lost replies to an import, and a phone's width;
- data saved by two earlier releases, a data file cut short, two servers on one folder, and 12,000 open cases.

I found four bugs. The first two could leave money going, or recorded as going, to the wrong account. A return is Ann Lee's, as above.

### Bugs, worst first

**1. A struck-out colleague's details can be saved for Ann, with no warning.**
- Input: Ann has $100 back, and Bob's $250, back from member 999, is recorded on her case by mistake. Pat opens "Enter their details", which fills in Bob Tran and 999. Kim strikes out the $250. Five seconds later, Pat changes the name to Ann Lee and presses "Save details".
- Right answer: that press is stopped, and Pat is told. NOTES.md says so "if someone else changes the details or the amounts that a clerk is deciding on". Ann's own form is cleared after such a strike-out, and had Pat saved just before it, the details would have been withdrawn.
- What it did: it saved 999 at the first press, and it was "Payroll to resend" to Bob's number. When Pat changed only the number, Ann was shown "Bob Tran" as the name on her account.

**2. A clerk isn't told that the details have changed, if they first mark another amount as accepted.**
- Input: Ann has given 222. Her $100 is with the fund, and $20 is back. Pat has her case open, and goes off to pay the $20 to 222. Ann gives 333. Eleven minutes later, Pat marks the $100 as accepted, and then presses "Mark as resent" and "Save as resent".
- Right answer: the resend is stopped once, by the same rule. It is after nine minutes, or if Pat doesn't mark the acceptance first.
- What it did: it saved "Resent $20.00 … to Wattle Super, member 333" at the first press. The dialog showed 333, but nothing said that it had changed. Nor was Pat stopped after going to the chase list and pressing Back, with Ann's change in between, or after adding a note within a second of a change that followed a restart.

**3. Reminders that were held up are all sent later, even once she has answered.**
- Input: the mail relay is down. Pat emails Ann a reminder on each of two days. Ann gives 222, and then the relay comes back.
- Right answer: neither is sent, or one at most. NOTES.md says that reminders "are only for when it's the employee's move", and allows "at most one unanswered reminder a day".
- What it did: it sent both on the same day. In another run, it told her that "payroll needs your correct fund details" after her case had closed.

**4. A clerk who has never signed in is reminded without a new invitation.**
- Input: an administrator invites Kim Ho as a clerk, and she doesn't use the link. Pat, a clerk, records a return for her and presses "Email a reminder".
- Right answer: she gets a new invitation too, or Pat is told that she won't. NOTES.md says that a reminder goes "with a new invitation if they've never signed in".
- What it did: it sent only the reminder, which asks her to sign in. It counted as a reminder, so no other was due.

### For the owner to decide

I saw each of these too. They follow the rules as written, but could hurt someone.

1. **One clerk can redirect anyone's super without the warning email.** Pat disabled Bo's account, entered member 777, enabled it again, and marked his money as resent. Bo got no mail, and the history doesn't show that he was disabled. No warning goes while mail isn't set up either, though the dialog says that it does.
2. **An employee's form can start with a colleague's number.** With Bob's $250 on her case, Ann's form was filled in with Bob Tran and 999. She put the name right and sent it. Striking out the $250 spared those details, so it was payroll's move to resend to 999.
3. **A mended address comes back with the next report.** Ann was imported as amm@example.com, which was then mended, and her $100 was resent. The clearing house still had the old address. Its Accepted line read "Not being chased". Its Returned line instead invited that address again, and listed a second Ann Lee, so $200 was outstanding for $100.
4. **An import can count money twice when it doesn't match an amount that's with the fund.** $100 and $50 were resent to 222, and came back as one line of $150. That was a plain "New return", and $300 was outstanding. A line that had the day of the resend as its Payday made $100 into $200.
5. **A self-managed fund with "N/A" as its USI isn't barred.** It was imported as "Account closed". Ann gave the same ABN, BSB and account, and the $100 was resent there. When that came back too, its line read "Already recorded", and the money stayed "with the fund".
6. **Money that the fund has accepted can be left as owed.** $100 was paid to 222 on 4 January, but not marked yet. The next pay came back from 222 on 8 January, as "Account closed". The $100 can then be marked as neither resent nor accepted there, and the refusal doesn't warn against paying it twice.
7. **Mail that the relay refuses counts as sent.** After a 550, the history said "Emailed a reminder", and no other was due. Once the address was mended, another was refused with "They've already been emailed today." Only the server's log has the failure.
8. **Mending a slip in the bounced details loses Ann's answer.** Her only amount was typed as back from 112, and she gave 222. The clerk can only mend that by striking it out and recording it again. That opened a new case with no details, and a reminder due. The strike-out's dialog only warns of details that payroll entered.
9. **A report's reason is ignored once the return has been typed.** It was typed as "Another reason", and the report's "Account closed" read "Already recorded". So 111 was taken again as "Ann M Lee".
10. **Disabling an administrator leaves their invitations working.** One had invited a second address as an administrator. That link still signed in as one afterward.
11. **Two people with one name look the same** on the chase list and in the spreadsheet, since neither has an address.
