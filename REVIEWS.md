# Reviews

## 9 January 2027, of 50da316

I read the server, the page and the claims, and then drove the built server, the page in scenes, and Chromium. I tried:
- carrying details over at 0, 90 and 91 days, after strike-outs and replacements, with racing returns, and a kill and restart;
- imports with odd addresses, amounts, dates, line endings and quotes, a file cut short or repeated, and 2,000 new people;
- payroll's lists, cases, spreadsheet and preview as an employee, the lists and spreadsheet as a visitor, and invitations across ranks;
- paging, sorting, and a page left open overnight.

I found three small bugs. None loses money or data, and none is in carrying details over. I didn't try a failing mail relay.

Below, a return is Ann Lee's, from member 111 as "Member number not found", unless it says otherwise.

### Bugs, worst first

**1. A mistyped invitation to an administrator can't be mended.**
- Input: an administrator invites Kim Ho as an administrator at kim@exmaple.com. On People they choose "Invite again", type kim@example.com, and press Send.
- Right answer: the address is mended, and the old link stops working. NOTES.md says "A name or an address can be mended until its invitation is used", and the dialog offers it.
- What it did: "You don't have permission to do that." The old link still worked, and I signed in with it as an administrator. Withdrawing the invitation works, as does demoting Kim first, but the refusal suggests neither.

**2. A colleague's withdrawn details count as the employee's answer to her reminders.**
- Input: Ann has $100 back, and is emailed a reminder. That day, a clerk records Bob's $250 on her case, enters his details, and strikes the $250 out, which withdraws them. The clerk then emails Ann a reminder again.
- Right answer: she has one reminder, none is due, and the second email is refused. She has given nothing, and NOTES.md allows "at most one unanswered reminder a day".
- What it did: after the strike-out her case had no reminders, and one due. The second email was sent.

**3. A reminder that's logged late counts against details that were given after it.**
- Input: Ann has $100 back. She gives 222 on 9 January, and a clerk turns it down. The clerk then logs a phone call that was made on 8 January.
- Right answer: a reminder is still due. NOTES.md says that one is due "if they've had none since they last gave details".
- What it did: it counted the call as unanswered, and said that none was due. Turning details down mails nobody, so nothing prompts anyone to tell Ann until three days after that call.

### For the owner to decide

I saw each of these. They follow the rules as written, but could hurt someone. Those that could misdirect money are first.

1. **A clerk alone can redirect the super of someone who has never signed in.** The clerk used "Invite again" with a second address of their own, signed in, and gave member 777. The history has the change of address, but then says "from the employee", under Ann's name. Nothing was mailed to Ann.
2. **A colleague's details can be carried over.** Bob's $250 was recorded on Ann's case, resent to his 999, and marked as accepted. Ann's next return started with "Bob Tran", 999, and it was payroll's move to resend there. That return also filed the old case, so the acceptance can't be taken back. Even once the details are turned down, she's still sent his name and number with the earlier payment.
3. **A colleague's details can outlast the strike-out.** Ann's $100 and Bob's $250 were both marked as resent to his 999. The clerk took back his resend, struck out his amount, and then took back hers. His details stayed on her case, and it was payroll's move to resend to them.
4. **An import can reopen money that the fund holds.** $100 was typed as back from 112, a slip for 111. It was resent to 222 that day, and accepted. The report has it Returned from 111, dated a day later. That's a plain "New return", so $100 is outstanding again. The accepted one reads "Came back after acceptance", though it never came back from 222. A second $100 for that payday, back from another fund, does the same. When I resent that one to 222, its Accepted line read "Already recorded", and it stayed with the fund.
5. **Adding two equal contributions together, as the app advises, lets an import add a third.** A file has $100 Returned twice. The clerk imports it, and changes the $100 to $200. A later report has the line with another Date. It's a "New return", and Ann is owed $300. So she is if the $200 was typed in before the first import.
6. **Details that bounced can stay usable.**
   - After "Account closed" was imported from 4471, 004471 was taken as a correction.
   - A file that was cut off in its last line, at 44 for 4471, was imported with no warning. The whole line was then refused as a duplicate, and 4471 was taken.
   - A Reason of "Member account closed" counts as "Another reason", so 111 was taken again as "Ann M Lee".
   - After "Member number not found", 111 was taken again as "Ann Leé", and with a Cyrillic А.
7. **A second contribution in a later file reads "Already recorded",** if its sum, payday and details are the same, so nobody chases it.
8. **A part that comes back is counted twice.** $40 of an accepted $100 came back. The closed case still has $100, and $40 is outstanding.
9. **Ann can't see why her correction bounced, once another pay comes back.** Her 333 bounced with the fund's words "We have Ann M Lee". The next pay came back from 111 a day later. Her screen says that 333 "Came back too", but its only reason is 111's "Member number not found".
10. **Nothing is carried over in some cases that the ticket would carry.** This bears on the first question in NOTES.md. Money was accepted at 333, and a day later at 222, which 333 had replaced. The next case started with neither. It also started with nothing after a colleague's amount and details were entered on her file and struck out. She's then chased for details again.
