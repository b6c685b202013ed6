# Notes

No question about the spec is open.

## Rules that must always hold

Who may see and do what:

- A visitor can only sign in, or choose a password by a mailed link. Nobody joins uninvited.
- An employee sees only their own amounts and fund details, and never payroll's history or notes. All
  that they can change is those details, while they have an amount outstanding.
- A payroll clerk sees every case, including their own. Only a clerk records returns, reminders,
  resends and what became of them, or previews and imports the clearing house's results. A clerk may
  enter details for an employee, and invite or disable employees.
- An administrator can do all that a clerk can, and can demote or disable any other. Only they give
  out roles.

Details:

- A payment can't be marked as resent using details that have bounced, or been replaced, turned down or
  withdrawn.
- Bounced details stay barred, even if they're typed again in a later case or the fund was at fault.
  Numbers that came back as "Account closed" or "Fund not found, or merged" are barred under any name.
- No correction is ever dropped or altered, so replaced details can't come back into use unless
  they're given again.
- Once an amount is struck out, the details that payroll entered while it stood stay only while a
  resend to them stands, in any of that person's cases and even if it bounced. So they're withdrawn by
  the strike-out, or else by taking back the last such resend, and no other details ever are. The clerk
  is told before confirming and the history records it, though a take-back doesn't mention details
  that have been given again since. The employee is no longer shown them, or any reason for turning
  them down, and those that they replaced stay replaced.
- Only details at which that same person's money was accepted are ever carried over, exactly as they
  were. That marks nothing as resent, and changes no earlier case.
- If someone else replaces the details on a clerk's screen, the clerk is told before a resend is saved.

Money:

- Nobody is paid twice: an amount can't be resent while it's with the fund, or once it's accepted.
- No amount is outstanding twice for the same person and payday.
- Only an amount that has been resent can be accepted, and for just the sum that was resent.
- A case closes only when every returned amount has been accepted. Once a later return has opened a new
  case, the closed one is filed and never changes, even if that return is struck out.
- The closed cases and the spreadsheet count each accepted contribution once.
- No amount is ever deleted, and every change to a case adds to a history that nobody can alter.
- The chase list has each person with an amount outstanding once, earliest deadline first.

Imports:

- No line is ever applied twice, however often it's imported.
- An import never invites an address that someone's was mended from, even once that person's invitation
  has been withdrawn.
- An import saves exactly the lines that its preview showed, or nothing, and only what a clerk could
  have done by hand.

## Other rules

Details:

- To record a return, the clerk gives the details that it bounced from, however wrong they were. No
  field may be skipped, and a dash stands for a number that the payment didn't have.
- Details are the same if their numbers and the name on the account are. Capitals, the spacing and
  punctuation of a number, extra spaces in the name, and the fund's name make no difference. Nor do
  invisible or full-width characters, or the shape of an apostrophe, a quotation mark or a dash. Full
  stops and commas in a name count as spaces. A self-managed fund's service address is one of its
  numbers, except after "Account closed".
- A correction needs a well-formed USI, or for a self-managed fund a valid ABN, a BSB and an account
  number. A number can't have letters or digits from another alphabet. Nothing is looked up with a
  fund or the ATO, and no tax file number is asked for.
- New details replace the last. Replaced or withdrawn ones may be given again, unless they've bounced.
  If money had already left when its details were replaced, the refusal warns not to pay it twice. The
  clerk can enter those details again, mark the resend, and then enter the newer ones again.
- A clerk may turn details down, with a reason that the employee sees. It's then the employee's move.
  For the rest of that case, only a clerk can enter the same details again.
- Once a case has 30 corrections, whoever gave them and counting any that were carried over, only a
  clerk can enter more.
- An employee is emailed when a clerk enters details for them, unless their account is disabled.

Carrying details over:

- A return that opens a new case, typed or imported, starts it with the details at which that person's
  money was last accepted, if that's dated no more than 90 days before today. "Last" goes by the date
  of acceptance, then by the date of the resend, and then by which amount was recorded later. An amount
  that reads "Came back after acceptance" doesn't count, even if it's this return that makes it so.
- The case starts with none if those details have bounced, even by this return, or unless they're the
  last that the person had, and weren't turned down or withdrawn. No other acceptance is tried instead.
- Payroll and the employee both see them as "Not tried yet", and "Carried over from the payment accepted
  on" that date. The return's entry in the history says so too, and nobody is emailed. An import's
  preview doesn't show it. They don't expire, and can bounce, be replaced or be turned down.

Amounts and dates:

- An amount that's with the fund is still outstanding, and its deadline still counts.
- A payday can't be before 1 July 1992. The clerk types each deadline. It may have passed, but can't be
  before the payday or over 184 days ahead. An amount is overdue from the day after it.
- Today is the date in Sydney. No step can be dated after today, or before the step that it follows.
  An amount's steps are its payday, each return, each resend and its acceptance. So a resend may be
  dated before its details were typed in. A reminder can't be dated before the case's first return.
- A return with the amount and payday of an outstanding one is refused as a duplicate. So is one that
  has the amount and payday of an accepted one, if it's dated before that was last resent, or has a
  date or details that it has already come back on or from, other than exactly the details that it was
  accepted at. An amount can't be changed into a duplicate, and an acceptance can't be taken back if
  that would make one. A real second contribution is added to the first, or once that has been resent,
  recorded in two unequal parts.
- A clerk may change an outstanding amount's dates, and its sum while the money is back. They may take
  back its last step, though not a bounce if the sum has changed since. They may strike it out if no
  resend of it stands. The employee never sees what's struck out.
- Taking back and striking out each need a reason, which stays in the history. A bounce that's taken
  back no longer bars its details, and nor does an amount that's struck out.
- While a return of just the same sum and payday that was recorded later stands, an accepted amount
  reads "Came back after acceptance", on every screen and in the spreadsheet, and its acceptance can't
  be taken back. The closed cases leave it out of their totals, their counts and "Accepted by", and
  don't list a case with nothing else accepted. A case keeps the date that it closed on.

The clearing house's file:

- It's a CSV as Excel saves it, in UTF-8 or Windows-1252, with headings and up to 2,000 lines that
  aren't blank. One that's unreadable, too long, or has a heading missing or twice is refused, saying why.
- The headings, in any order or capitals, are Email, Name, Amount, Payday, Deadline, Result, Date,
  Reason, Fund, Name on account, USI and Member number, and optionally ABN, Service address, BSB and
  Account number. Other columns never leave the browser, and a line with nothing else is blank.
- A line's number is its row in Excel, so blank lines count. Spaces around a cell are dropped.
- Result is Returned or Accepted. Dates are 2027-02-12 or 12/2/2027, and amounts may be $1,250.00.
- A line with an ABN and no USI, or a dash for one, is for a self-managed fund. So is one with an ABN, a
  BSB and an Account number, each with a digit in it, unless its USI is well formed or cut short by
  Excel.
- Only a new return's Deadline is read, and only a Returned line's Reason. That's one of the six,
  compared as names are. Other words are "Another reason", and are kept as what the fund said.
- A line can't be read without a well-formed Email, a Fund or, if it's Returned, a Reason. Nor can one
  with more cells than there are headings, or with a number that Excel has cut short, as in 5.18E+13.

Importing it:

- Email finds the person, in any capitals. A new return for an unknown address invites them as an
  employee, under the Name on their first such line. Nothing else is mailed.
- Lines are taken by Date, then in file order, and each sees the effect of those before. A line is
  matched to that person's amounts by sum and payday, and gets the first outcome that fits:
  1. Already recorded: the amount has had that result at the same details, in any case, on any date.
  2. Accepted, or Came back again: the amount is with the fund, at the same details.
  3. Not being chased: the line is Accepted, and no such amount is outstanding. Nothing of it is saved.
  4. New return: any other Returned line.
- A line is instead a problem, with its reason, if:
  - it can't be read, fits no outcome, or would be refused by hand, as an invitation is until mail is
    set up;
  - its Email is one that someone had until it was mended, and that nobody has now, whatever its
    Result. The reason gives each such person's name and present address, or says that their invitation
    has been withdrawn. A clerk can still invite that address by hand;
  - it would change the case of someone whose name isn't its Name, compared as names on accounts are;
  - it's Returned, and a line that was taken before it has the same person, sum, payday, result and
    details, even if that one was a problem too;
  - a line with those and its Date was applied by an earlier import, and has since been struck out,
    taken back or given another sum or payday, even if it was then recorded again by hand. If that
    same amount is put back as it was, the line is already recorded again;
  - such a line was applied under this address, and that person's address has since been mended.
- The preview has each line's number, person, amount and outcome, with problems first, who'll be
  invited, and each outcome's count and total. If any of that has changed by the time that the clerk
  confirms, they get a new one.
- Each line that's saved gets a history entry that names the clerk, the file and the line. The problems
  stay on the screen, and aren't saved.

Chasing:

- Reminders are only for when it's the employee's move. One is due if they've had none in this case
  since details were last given, or none for three days. The app never sends one by itself.
- The app emails a person at most one unanswered reminder a day, even across cases, with a new
  invitation if they've never signed in. Carrying details over doesn't answer one. No email has an
  amount or any fund details.

Screens:

- If someone else changes the details or the amounts that a clerk is deciding on, their next press is
  stopped and they're told. Anyone else's strike-out in that case stops "Save details", even if it
  withdraws nothing.
- While a case stays open on a clerk's screen, a change to its details stops their next resend once,
  however long it's been and whatever else they've saved, even details of their own. That includes
  details that were changed and changed back, and the clerk's own change in another tab, but not one
  that they made on that screen. A case's first details aren't a change.
- A form's fund details never change by themselves. But an employee's form, and "Enter their details",
  are filled in afresh if a strike-out or a withdrawal leaves them with details that are no longer
  shown.

Accounts:

- Each employee needs an email address of their own, even if they never sign in.
- Inviting an address that's already invited in another role is refused, naming that role.
- A name or an address can be mended until its invitation is used, and not afterward. The history only
  has that if a return was already recorded.
- Someone with a recorded return can be disabled, but not removed. Their case stays on the list.

Data from earlier releases follows all of these rules, except where it lacks what a rule needs:

- Details aren't withdrawn if they were saved before strike-outs withdrew any. Nor does a take-back
  withdraw them if the strike-out was saved before take-backs did.
- A bounce that the first release saved can be taken back even if the sum has changed since.
- An amount that was saved as outstanding twice, or with a payday before 1 July 1992, can still be paid
  or put right.
- An address that was mended before mendings were recorded isn't known to an import.
- A self-managed fund's line with a USI such as "N/A" used to be read by its USI and Member number. A
  return that was saved that way doesn't bar the fund's account, and its line still counts as applied.
  Another line that would be a new return of that amount from a self-managed fund, with the same USI and
  Member number, is a problem unless the money has since been resent to that fund.
