# Notes

## Open questions

- **Is a mended address still a problem once that person's invitation has been withdrawn?** They're no
  longer on People, but an import must never invite such an address. So we assume that it is, until a
  clerk invites it by hand. The reason then can't name them.

## Rules that must always hold

Who may see and do what:

- A visitor can only sign in, or choose a password by a mailed link. Nobody joins uninvited.
- An employee sees only their own amounts and fund details, and never payroll's history or notes.
- All that an employee can change is their own fund details, while they have an amount outstanding.
- A payroll clerk sees every case. Only a clerk records returns, reminders, resends and what became
  of them. A clerk may enter details for an employee, and invite or disable employees.
- Only payroll can preview or import the clearing house's results.
- An administrator can do all that a clerk can, and is the only one who gives out roles.

Payments:

- A payment can't be marked as resent using details that have already bounced or been replaced.
- No correction is ever dropped or altered, so replaced details can't come back into use unless
  they're given again.
- Once withdrawn, details are never shown to the employee or paid to, unless they're given again.
- Once an amount is struck out, details that payroll entered while it stood stay only while a resend to
  them stands, unless they're given again.
- If someone else replaces the details on a clerk's screen, the clerk is told before a resend is saved.
- No money is resent to numbers that came back as closed or not found, under any name.
- Typing bounced details again doesn't make them new, even in a later case.
- Only details at which that same person's money was accepted are ever carried over, exactly as they
  were.
- Carrying details over marks nothing as resent, and changes no earlier case.
- Nobody is paid twice: an amount can't be resent while it's with the fund, or once it's accepted.
- No amount is outstanding twice for the same person and payday.
- Only an amount that has been resent can be accepted, and for just the sum that was resent.
- A case closes only when every returned amount has been accepted.
- A filed case never reopens.
- The closed cases and the spreadsheet count each accepted contribution once.
- No amount is ever deleted, and every change to a case adds to a history that nobody can alter.
- The chase list has each person with an amount outstanding once, earliest deadline first.
- No line is ever applied twice, however often it's imported.
- An import never invites an address that someone's was mended from.
- An import saves exactly the lines that its preview showed, or nothing, and only what a clerk could
  have done by hand.

## Other rules

Details:

- To record a return, the clerk gives the details that it bounced from, however wrong they were. No
  field may be skipped, and a dash stands for a number that the payment didn't have.
- Details are the same if their numbers and the name on the account are. Capitals, the spacing and
  punctuation of a number, extra spaces in the name, and the fund's name make no difference. Nor do
  invisible or full-width characters, or the shape of an apostrophe, a quotation mark or a dash. Full
  stops and commas in a name count as spaces.
- After a return or a further bounce for "Account closed" or "Fund not found, or merged", those numbers
  count as bounced under any name, and the refusal says that a number has to change. That covers
  returns that were saved before this rule. After any other reason, a different name makes details new.
- A self-managed fund's service address is one of its numbers, except after "Account closed". A new
  one doesn't get past that, even for a return that was saved before this rule.
- Bounced details stay barred even if the fund was at fault, and has mended its own record. The
  employee has to change something, or name another fund.
- A correction needs a well-formed USI, or for a self-managed fund a valid ABN, a BSB and an account
  number. A number can't have letters or digits from another alphabet. Nothing is looked up with a
  fund or the ATO, and no tax file number is asked for.
- New details replace the last. Replaced ones may be given again, unless they've bounced.
- Money that had already left when its details were replaced can't be marked as resent, and the
  refusal warns not to pay twice. The clerk can enter the earlier details again if they haven't bounced.
  That replaces the newer ones, which then have to be entered again before anything else is resent.
- A clerk may turn details down, with a reason that the employee sees. It's then the employee's move.
  For the rest of that case, only a clerk can enter the same details again.
- Striking out an amount withdraws all details that payroll entered after it was recorded, along with
  any reason for turning them down. The clerk is told so before confirming, and the history records
  it. Details that they replaced stay replaced.
- That spares details that the employee gave, those saved before this rule, and those that money has
  been resent to in any of that person's cases, even if it bounced. A resend that was taken back
  doesn't count.
- Details that only a resend spared are withdrawn when the last resend to them is taken back. The clerk
  is told so before confirming, and the history records it. Strike-outs that were saved before this
  rule aren't covered.
- Once a case has 30 corrections, whoever gave them and counting any that were carried over, only a
  clerk can enter more.
- An employee is emailed when a clerk enters details for them, unless their account is disabled.

Carrying details over:

- A return that opens a new case, typed or imported, starts it with the details at which that person's
  money was last accepted, in any of their cases. That goes by the date of acceptance, then by the date
  of the resend, and then by which amount was recorded later. An amount that reads "Came back after
  acceptance" doesn't count, even if it's this return that makes it so.
- The acceptance has to be dated no more than 90 days before today. Once they're carried over, the
  details don't expire. Nothing is carried into a case that's already open.
- Carrying details over isn't giving them again. So the case starts with none if they've bounced, even
  by this return, or unless the last details that the person had are the same ones, and weren't turned
  down or withdrawn. No other acceptance is tried instead.
- Payroll and the employee both see them as "Not tried yet", and "Carried over from the payment accepted
  on" that date. The return's entry in the history says so too, and nobody is emailed. An import's
  preview doesn't show it, and a later line of the same file may bounce them.
- They can be replaced or turned down like any others, and a strike-out never withdraws them.

Amounts and dates:

- An amount that's with the fund is still outstanding, and its deadline still counts.
- A payday before 1 July 1992 is refused at that field, when an amount is recorded or changed.
- The clerk types each deadline. It may have passed, but can't be before the payday or over 184
  days ahead. An amount is overdue from the day after it.
- Today is the date in Sydney. No step can be dated after today, or before the step that it follows.
  An amount's steps are its payday, each return, each resend and its acceptance. Giving details isn't
  one of them, so a resend may be dated before its details were typed in, and the history has both
  dates. A reminder can't be dated before the case's first return.
- A return with the amount and payday of an outstanding one is refused as a duplicate. So is one that
  has the amount and payday of an accepted one, if it's dated before that was last resent, or has a
  date or details that it has already come back on or from, other than exactly the details that it was
  accepted at. An amount can't be changed into a duplicate, and an acceptance can't be taken back if
  that would make one.
- If a payday really had two contributions of the same sum, the clerk adds the second to the first, or
  once that has been resent, records it in two unequal parts.
- A clerk may change an outstanding amount's dates, and its sum while the money is back. They may take
  back its last step, though not a bounce if the sum has changed since. They may strike it out if no
  resend of it stands. The employee never sees what's struck out.
- Taking back and striking out each need a reason, which stays in the history. A bounce that's taken
  back no longer bars its details, and nor does an amount that's struck out.
- While a return of the same sum and payday that was recorded later stands, an accepted amount reads
  "Came back after acceptance", on every screen and in the spreadsheet, and its acceptance can't be
  taken back. If that return is struck out, the amount counts as accepted again.
- The closed cases leave such an amount out of their totals, their counts and "Accepted by", and don't
  list a case with nothing else accepted. A case keeps the date that it closed on.
- Money that comes back after acceptance is matched by sum and payday alone. If the fund returns only
  part, or the later return's sum is changed, the earlier amount counts as accepted in full.
- Once a later return has opened a new case, the closed one is filed and can't be changed, even if that
  return is struck out. So an acceptance that was marked in it by mistake stands.

The clearing house's file:

- It's a CSV as Excel saves it, in UTF-8 or Windows-1252, with headings and up to 2,000 lines that
  aren't blank. One that's unreadable, too long, or has a heading missing or twice is refused, saying why.
- The headings, in any order or capitals, are Email, Name, Amount, Payday, Deadline, Result, Date,
  Reason, Fund, Name on account, USI and Member number, and optionally ABN, Service address, BSB and
  Account number. Other columns never leave the browser, and a line with nothing else is blank.
- A line's number is its row in Excel, so blank lines count. Spaces around a cell are dropped.
- Result is Returned or Accepted. Dates are 2027-02-12 or 12/2/2027, and amounts may be $1,250.00.
- A line with an ABN and no USI, or a dash for one, is for a self-managed fund. So is one with an ABN, a
  BSB and an Account number, each with a digit in it, unless its USI is well formed or cut short by
  Excel. A return that was saved from such a line before this rule stays as it is, and so doesn't bar
  that account.
- Only a new return's Deadline is read, and only a Returned line's Reason. That's one of the six,
  compared as names are. Other words are "Another reason", and are kept as what the fund said.
- A line can't be read without a well-formed Email, a Fund or, if it's Returned, a Reason. Nor can one
  with more cells than there are headings, or with a number that Excel has cut short, as in 5.18E+13.

Importing it:

- Email finds the person, in any capitals. A new return for an unknown address invites them as an
  employee, under the Name on their first such line. Nothing else is mailed.
- Lines are taken by Date, then in file order, and each sees the effect of those before. A line is
  matched to that person's amounts by sum and payday, and gets the first outcome that fits:
  1. Already recorded: the amount has had that result at the same details, in any case, on any date.
  2. Accepted, or Came back again: the amount is with the fund, at the same details.
  3. Not being chased: the line is Accepted, and no such amount is outstanding. Nothing of it is saved.
  4. New return: any other Returned line.
- A line is instead a problem, with its reason, if:
  - it can't be read, fits no outcome, or would be refused by hand, as an invitation is until mail is
    set up;
  - its Email is one that someone had until it was mended, and that nobody has now, whatever its
    Result. The reason gives the name and present address of each such person. A clerk can still invite
    that address by hand. Mendings that were saved before this rule aren't known;
  - it would change the case of someone whose name isn't its Name, compared as names on accounts are;
  - it's Returned, and a line that was taken before it has the same person, sum, payday, result and
    details, even if that one was a problem too;
  - a line with those and its Date was applied by an earlier import, and has since been struck out,
    taken back or given another sum or payday, even if it was then recorded again by hand. If that
    same amount is put back as it was, the line is already recorded again;
  - such a line was applied under this address, and that person's address has since been mended;
  - it would be a new return from a self-managed fund, but that amount is recorded as back from the
    line's USI and Member number, such as "N/A", and was never resent to that fund.
- A line that was applied when it was read by its USI and Member number still counts as applied.
- The preview has each line's number, person, amount and outcome, with problems first, who'll be
  invited, and each outcome's count and total. Nothing is saved or mailed until the clerk confirms.
- Confirming saves the returns, bounces and acceptances together, each with a history entry that names
  the clerk, the file and the line. The problems stay on the screen, and aren't saved.
- If anything in the preview has changed by then, nothing is saved, and the clerk gets a new one.

Chasing:

- Reminders are only for when it's the employee's move. One is due if they've had none since they
  last gave details, or none for three days. The app never sends one by itself.
- Each new case starts with no reminders, and one due unless details were carried over. Carrying them
  over doesn't answer a reminder.
- The app emails a person at most one unanswered reminder a day, even across cases, with a new
  invitation if they've never signed in. No email has an amount or any fund details.

Screens:

- If someone else changes the details or the amounts that a clerk is deciding on, their next press is
  stopped and they're told. Anyone else's strike-out in that case stops "Save details", even if it
  withdraws nothing.
- While a case stays open on a clerk's screen, someone else's change to its details stops their next
  resend once, however long it's been and whatever else they've saved, even details of their own. That
  includes details that were changed and changed back, and the clerk's own change in another tab. A
  case's first details aren't a change.
- A form's fund details never change by themselves. But an employee's form, and "Enter their details",
  are filled in afresh if a strike-out or a withdrawal leaves them with details that are no longer
  shown.

Accounts:

- Each employee needs an email address of their own, even if they never sign in.
- Inviting an address that's already invited in another role is refused, naming that role.
- A name or an address can be mended until its invitation is used, and not afterward. One clerk can do
  that alone. The employee isn't told, and the history only has it if a return was already recorded.
- A clerk may handle their own returned payment. The history says who did each thing.
- Someone with a recorded return can be disabled, but not removed. Their case stays on the list.
- An administrator can demote or disable any other.
