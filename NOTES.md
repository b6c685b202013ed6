# Notes

## Open questions

1. **What if the fund was at fault?** The brief bars details that have bounced, with no exception.
   So if a fund mends its own record and the same details become good, the app still refuses them.
   The employee has to change something, such as the name that the fund holds, or name another fund.
2. **What if money has already left when the details are replaced?** The clerk can't mark it as
   resent, since the brief bars replaced details. The refusal warns them not to pay twice, and they
   can enter the earlier details again, as long as those haven't bounced.
3. **May a clerk take back a mistake?** We assume so, since one wrong click would otherwise bar good
   details for ever. A bounce that's taken back no longer counts, and nor does an amount that's
   struck out as recorded in error. Both need a reason, which stays in the history.
4. **May a clerk handle their own returned payment?** We assume so, since a small employer has only
   one clerk. The history says who did each thing.

## Rules that must always hold

Who may see and do what:

- A visitor can only sign in, or choose a password by a mailed link. Nobody joins uninvited.
- An employee sees only their own amounts and fund details, and never payroll's history or notes.
- All that an employee can change is their own fund details, while they have an amount outstanding.
- A payroll clerk sees every case. Only a clerk records returns, reminders, resends and what became
  of them. A clerk may enter details for an employee, and invite or disable employees.
- An administrator can do all that a clerk can, and is the only one who gives out roles.

Payments:

- A payment can't be marked as resent using details that have already bounced or been replaced.
- Typing bounced details again doesn't make them new, even in a later case.
- Nobody is paid twice: an amount can't be resent while it's with the fund, or once it's accepted.
- Only an amount that has been resent can be accepted.
- A case closes only when every returned amount has been accepted.
- No amount is ever deleted, and every change to a case adds to a history that nobody can alter.
- The chase list has each person with an amount outstanding once, earliest deadline first.
