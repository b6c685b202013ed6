# Notes

## Open questions

1. **What if the fund was at fault?** The brief bars details that have bounced, with no exception.
   So if a fund mends its own record and the same details become good, the app still refuses them.
   The employee has to change something, such as the name that the fund holds, or name another fund.
2. **What if money has already left when the details are replaced?** The clerk can't mark it as
   resent, since the brief bars replaced details. The refusal warns them not to pay twice, and they
   can enter the earlier details again, as long as those haven't bounced. That replaces the
   employee's newer details, so the clerk has to enter those again too before resending anything else.
3. **May a clerk take back a mistake?** We assume so, since one wrong click would otherwise bar good
   details for ever. A bounce that's taken back no longer counts, and nor does an amount that's
   struck out as recorded in error. Both need a reason, which stays in the history.
4. **May a clerk handle their own returned payment?** We assume so, since a small employer has only
   one clerk. The history says who did each thing.
6. **May a resend be dated before its details were given?** We assume so. Details carry the day that
   they were typed in, and a clerk may have had them by phone and paid days earlier. The way out in
   question 2 needs this too. The history has both dates, but the app can't tell whether money that
   left earlier really went to those details.
7. **Can one payday have two contributions of the same sum?** We assume that a second one is a
   duplicate, since paying twice is the worse mistake. If it's real, the clerk adds it to the first, or
   once that has been resent, records it in two unequal parts. The alternative is to let them confirm it.
8. **May one clerk redirect an invitation alone?** We assume so, to mend a mistyped address. But they
   could send it to themselves, and give fund details that show as the employee's. The employee isn't
   told, and the history only has it if a return was already recorded. The alternative is to need an
   administrator.
9. **Should a filed case ever reopen?** We assume not, even if the return that filed it is struck out.
   So an acceptance that was marked by mistake then stands.

## Rules that must always hold

Who may see and do what:

- A visitor can only sign in, or choose a password by a mailed link. Nobody joins uninvited.
- An employee sees only their own amounts and fund details, and never payroll's history or notes.
- All that an employee can change is their own fund details, while they have an amount outstanding.
- A payroll clerk sees every case. Only a clerk records returns, reminders, resends and what became
  of them. A clerk may enter details for an employee, and invite or disable employees.
- An administrator can do all that a clerk can, and is the only one who gives out roles.

Payments:

- A payment can't be marked as resent using details that have already bounced or been replaced.
- No correction is ever dropped or altered, so replaced details can't come back into use unless
  they're given again.
- Once withdrawn, details are never shown to the employee or paid to, unless they're given again.
- No money is resent to numbers that came back as closed or not found, under any name.
- Typing bounced details again doesn't make them new, even in a later case.
- Nobody is paid twice: an amount can't be resent while it's with the fund, or once it's accepted.
- No amount is outstanding twice for the same person and payday.
- Only an amount that has been resent can be accepted, and for just the sum that was resent.
- A case closes only when every returned amount has been accepted.
- The closed cases and the spreadsheet count each accepted contribution once.
- No amount is ever deleted, and every change to a case adds to a history that nobody can alter.
- The chase list has each person with an amount outstanding once, earliest deadline first.

## Other rules

Details:

- To record a return, the clerk gives the details that it bounced from, however wrong they were. No
  field may be skipped, and a dash stands for a number that the payment didn't have.
- Details are the same if their numbers and the name on the account are. Capitals, the spacing and
  punctuation of a number, extra spaces in the name, and the fund's name make no difference. Nor do
  invisible or full-width characters, or the shape of an apostrophe, a quotation mark or a dash. Full
  stops and commas in a name count as spaces.
- After a return or a further bounce for "Account closed" or "Fund not found, or merged", those numbers
  count as bounced under any name, and the refusal says that a number has to change. That covers
  returns that were saved before this rule. After any other reason, a different name makes details new.
- A correction needs a well-formed USI, or for a self-managed fund a valid ABN, a BSB and an account
  number. A number can't have letters or digits from another alphabet. Nothing is looked up with a
  fund or the ATO, and no tax file number is asked for.
- New details replace the last. Replaced ones may be given again, unless they've bounced.
- A clerk may turn details down, with a reason that the employee sees. It's then the employee's move.
  For the rest of that case, only a clerk can enter the same details again.
- Striking out an amount withdraws all details that payroll entered after it was recorded, along with
  any reason for turning them down. The clerk is told so before confirming, and the history records
  it. Details that they replaced stay replaced.
- That spares details that the employee gave, those saved before this rule, and those that money has
  been resent to in any of that person's cases, even if it bounced. A resend that was taken back
  doesn't count, but taking one back after the strike-out withdraws nothing.
- Each new case needs details afresh, even if an earlier one ended with proven details.
- Once a case has 30 corrections, whoever gave them, only a clerk can enter more.
- An employee is emailed when a clerk enters details for them, unless their account is disabled.

Amounts and dates:

- An amount that's with the fund is still outstanding, and its deadline still counts.
- A payday before 1 July 1992 is refused at that field, when an amount is recorded or changed.
- The clerk types each deadline. It may have passed, but can't be before the payday or over 184
  days ahead. An amount is overdue from the day after it.
- Today is the date in Sydney. No step can be dated after today, or before the step that it follows.
  An amount's steps are its payday, each return, each resend and its acceptance. Giving details isn't
  one of them (question 6). A reminder can't be dated before the case's first return.
- A return with the amount and payday of an outstanding one is refused as a duplicate. So is one that
  has the amount and payday of an accepted one, if it's dated before that was last resent, or has a
  date or details that it has already come back on or from, other than exactly the details that it was
  accepted at. An amount can't be changed into a duplicate, and an acceptance can't be taken back if
  that would make one.
- A clerk may change an outstanding amount's dates, and its sum while the money is back. They may take
  back its last step, though not a bounce if the sum has changed since. They may strike it out if no
  resend of it stands. The employee never sees what's struck out.
- While a return of the same sum and payday that was recorded later stands, an accepted amount reads
  "Came back after acceptance", on every screen and in the spreadsheet. If that return is struck out,
  the amount counts as accepted again.
- The closed cases leave such an amount out of their totals, their counts and "Accepted by", and don't
  list a case with nothing else accepted. A case keeps the date that it closed on.
- Once a later return has opened a new case, the closed one can't be changed.

Chasing:

- Reminders are only for when it's the employee's move. One is due if they've had none since they
  last gave details, or none for three days. The app never sends one by itself.
- Each new case starts with no reminders, and one due.
- The app emails a person at most one unanswered reminder a day, even across cases, with a new
  invitation if they've never signed in. No email has an amount or any fund details.

Screens:

- If someone else changes the details or the amounts that a clerk is deciding on, their next press is
  stopped and they're told. A form's fund details never change by themselves, except that an
  employee's form is filled in afresh if a strike-out leaves it with details that are no longer shown.

Accounts:

- Each employee needs an email address of their own, even if they never sign in.
- Inviting an address that's already invited in another role is refused, naming that role.
- A name or an address can be mended until its invitation is used, and not afterward.
- Someone with a recorded return can be disabled, but not removed. Their case stays on the list.
- An administrator can demote or disable any other.
