# Came Back

Came Back is a payroll clerk's chase list for super contributions that a fund has returned. An Australian employer's payment can bounce because an employee's fund details are wrong, and the money still has to reach the fund by its deadline.

The clerk records each returned amount, and chases the employee. The employee signs in, sees what came back and why, and corrects their details. The clerk then pays again, and the case closes when the fund has accepted all of it. The list shows whose move it is in each case, with the earliest deadline first. The app only keeps the record, and moves no money itself.

## Try it

You need Stet, and Node 22.15 or later. Start the app from this folder:

    ADMIN_EMAIL=you@example.com ADMIN_PASSWORD=a-long-password stet run --watch

Open http://127.0.0.1:8081, and sign in with that address and password. You're the administrator, so you can do all that a clerk can, and invite clerks from **People**. Mail is printed in the terminal instead of being sent.

### Follow a return until its case closes

1. Press **Record a return**. Under "Someone new", enter Ann Lee and ann@example.com, and press **Invite and continue**.
2. Fill in the form like this, leave the rest as it is, and press **Record the return**. It's now Ann's move.

   | Field | Value |
   |-|-|
   | Amount ($) | 100 |
   | Payday | 18 December 2026 |
   | Deadline | 31 December 2026 |
   | Why | Member number not found |
   | Fund name | Wattle Super |
   | Name on account | Ann Lee |
   | Fund identifier (USI) | WAT0100AU |
   | Member number | 111 |

3. To be Ann, find her invitation in the terminal, and open its link in a private window. Choose a password, and sign in as ann@example.com.
4. Change her member number to 222, and press **Send to payroll**. It's now payroll's move.
5. Go back to your own window. This is when you'd pay the $100 to member 222. Press **Mark as resent**, and then **Save as resent**. It's now the fund's move.
6. Press **The fund accepted it**, and then **Save as accepted**. The case has closed, so Ann leaves the chase list.

If another of her payments comes back from the old details within 90 days, its case starts with member 222.

### Import the clearing house's results

You can take returns and acceptances from the clearing house's report instead of typing them. Save this as results.csv:

```csv
Email,Name,Amount,Payday,Deadline,Result,Date,Reason,Fund,Name on account,USI,Member number
bo@example.com,Bo Tran,250.00,18/12/2026,31/12/2026,Returned,23/12/2026,Account closed,Wattle Super,Bo Tran,WAT0100AU,555
cy@example.com,Cy Ng,80.00,18/12/2026,31/12/2026,Accepted,23/12/2026,,Wattle Super,Cy Ng,WAT0100AU,777
```

On the chase list, press **Import results**, and choose that file. The preview shows Bo's line as a "New return", and Cy's as "Not being chased", since that payment never bounced. Nothing is saved until you press **Confirm import**, which invites Bo and puts his $250 on the list.

NOTES.md has the rules in full, including those for this file.

## What's proved, and what's tested

`stet prove --thorough` checks the proofs, and `stet test --thorough --scripts` runs the tests.

The proofs trust Stet's libraries, such as its store and sign-in, and only cover calls that finish. They go by what was typed or imported, so they can't tell that a clerk chose the wrong person or mistyped a number. They say nothing of the screens or of mail. Nor do they check data that an earlier release saved, and NOTES.md ends with the rules that such data is left out of.

### The three main rules

1. **Employees see only their own details.** It's proved that when an employee looks at their case or their account, or corrects their details, the reply depends on nobody else's case or name. Nor does it depend on payroll's history, notes or reasons for undoing a step. That covers refusals, but not timing, or a colleague's details that a clerk has put on their case. That payroll's routes refuse an employee, and that the other account routes tell them nothing, is only tested.
2. **A payment can't be marked as resent using details that have bounced or been replaced.** It's proved of every save that an amount is only marked as resent to the latest details, and never if they're turned down or withdrawn, or have bounced in any of that person's cases. Numbers that came back as closed or not found count as bounced under any name. Details are proved to be the same exactly when their kind of fund, numbers and name match, but comparing names is mostly only tested, including that two different names don't match.
3. **A case closes only when every returned amount has been accepted.** It's proved that a case is open exactly until each of its amounts has been accepted, or struck out as recorded in error. No save drops an amount, accepts one that wasn't resent, or strikes one out while a resend of it stands. Showing that on the screens is only tested.

### Also proved of every save

These say what can't be saved, even by a route that's added later. That a valid request is taken, and saves what was asked, is only tested.

- No amount is resent while it's with the fund or accepted, and the fund only has or accepts the sum that was resent. No change makes the same sum and payday outstanding twice for one person, unless their case had such a pair already.
- No return, resend or acceptance is dated after today, or before that amount's payday or last step. Working out today's date in Sydney is only tested.
- Nobody can give details that have bounced, and no correction is dropped or altered. Within a case, only payroll can give turned-down details again.
- Details that payroll entered while a struck-out amount stood are withdrawn once no resend to them stands, and no others are. Noting that payroll entered them, and warning the clerk, are only tested.
- A new case starts with nothing resent. Any details that are carried into it are ones at which that person's money was accepted. They hadn't bounced, and they match the person's last details, which weren't turned down or withdrawn.
- A person's next case only opens once their last has closed, and that one then never changes.
- Only payroll can change someone else's case or name. An employee can only add details to their own open case.
- Every change to a case adds to its history, and no entry is altered or removed. What an entry says is only tested.

### Also proved

The chase list that the server sends has each person with an amount outstanding once, and nobody else, earliest deadline first. Each row has that person's move, earliest outstanding deadline and outstanding total.

The rest are each proved of one function. That the routes give it the right values, and what they do with its answer, is only tested. A route may also refuse more than the function does.

- An amount can be resent exactly when the money is back and there are details to use, and accepted or bounced exactly when it's with the fund. Taking back a step leaves the amount as it was before.
- A return counts as a duplicate exactly when NOTES.md says. No two of a person's amounts with the same sum and payday both count as accepted, and a closed case's total is of those that do.
- The details that are chosen to carry over are those of the last acceptance, and only if that's no more than 90 days old.
- Withdrawn details, and any reason for turning them down, make no difference to the case that's sent to a screen.
- An imported line changes nothing if it's found to have been applied before, or if its Name isn't the person's. It only accepts or bounces an amount of its own sum and payday that's with the fund at its details. An import's plan invites no address that's recorded as mended. Recording and finding those lines and addresses are only tested.

### Only tested

Everything else is only tested. That includes reading a CSV, the rest of an import, reminders, the checks on ABNs and USIs, stopping a clerk whose screen is behind, the spreadsheet, mail, invitations, accounts and every screen.

The tests compare the running server with a plain model of the rules, and imports with the same lines typed by hand. They also try the examples above, the largest import, stale screens, lost replies, crashes, restarts and calls that race. A race is tried in a sample of orders, and not in all of them.

## Limits

**Who gives the details**

- The app trusts the email address that payroll typed. Whoever gets the invitation can see that case, and give fund details that show as the employee's. One clerk can change that address until the invitation is used, even to their own, and the employee isn't told.
- When a clerk enters details, no warning email goes if the employee's account is disabled or mail isn't set up. A clerk can disable an account, enter details and enable it again, and the history only shows the details.
- A colleague's amount that's recorded on the wrong case can put his name and number in the employee's form. If she sends that number, striking out his amount doesn't withdraw it. If his amount is resent and accepted on her case, his details can be carried into her next one.

**Paying and putting mistakes right**

- A clerk is only told of changed details while the case stays open on their screen. After leaving it, even by Back or a reload, check the details against where the money was paid.
- Mark a resend as soon as it's paid. If another amount bounces from those details first, it can't be marked as resent or accepted there. It stays owed, and nothing warns against paying it twice.
- The details that a return came back from can only be mended by striking it out and recording it again. If it was the only amount, that opens a new case without the employee's answer, so enter that again.
- The app can't tell a real change of name from a respelling, such as an accent or a lookalike letter. Either makes bounced details count as new, unless the account was closed or the fund wasn't found.

**Imports**

- Money is matched by its sum and payday alone, so an import can show it as owed twice. A line is a new return if it joins two amounts, has another payday, or is only a part of what was accepted. It can be one too if a clerk has added two equal contributions together, or if the money has been accepted and the line's details differ from those that were typed. Check each "New return" for someone who already has a case.
- A real second contribution with the same sum, payday and details in a later file reads "Already recorded", and has to be entered by hand.
- Bounced details stay usable if the line has them wrong, as when Excel drops the zeros of 004471 or the file is cut off in its last line. So keep those columns as text. A closed account can also be given again under another name if its Reason is worded differently, as in "Member account closed", or the return was already typed with another reason.

**Mail and reminders**

- Mail that the relay refuses still counts as sent, and only the server's log has the failure. Reminders that were held up are all sent later, even once the employee has answered.
- Reminders can be miscounted. Details that were entered and then withdrawn count as an answer, so a second email can go that day. A reminder that's logged late counts against details that were given after it, so none may show as due.
- When a clerk reminds another clerk who has never signed in, no new invitation goes with it.

**Administrators**

- An administrator's invitation can't be mended, so withdraw it and send another.
- Disabling an administrator leaves the invitations that they sent working, so withdraw those on **People**.

## Finding your way

- src/employee_file.stet and src/payment.stet are a case and how it may change, so start there. src/carry_over.stet chooses the details that a new case starts with, and src/withdrawals.stet decides which are withdrawn.
- src/state.stet and src/file_rules.stet are the rules on every save, and src/access.stet says who may see what.
- share/funds.stet and share/spelling.stet say which details count as the same.
- src/revisions.stet is how the server tells that a screen is behind, and site/src/details_watch.stet is how a resend is stopped after someone else changes the details.
- An import goes from share/report.stet, which reads the file in the browser, through src/report_line.stet, src/outcomes.stet and src/import_plan.stet, to src/imports.stet, which saves it. src/former_reading.stet is only for lines that an earlier release read differently.
- src/privacy.stet, src/batch_proof.stet and src/import_proof.stet are only proofs.
- Most other files in src/ export what the screens in site/src/ call, and share/ has what both sides use.

The page uses Stet's look, data_table, dialog, menus, tabs, toasts, combobox, uploads, avatar and icons. It leaves out three parts that might fit. An import doesn't use the queue of uploads, since the file is read in the browser so that its other columns are never sent. A case's payments aren't a data_table, since each is a progress track with nothing to sort or filter. The history doesn't use relative_time, since a record for audit needs the date and the time.

## Putting it online
Stet's pages are experimental, and `stet doc KNOWN.pages` lists their known bugs.

For a hosting service, run `stet release --verify --target x86_64-linux-gnu` and then `stet deploy docker`, which adds a Dockerfile and out/backup. Ship everything in out/, and give it these settings. `stet doc DEPLOY BACKUPS` has the rest.
- HOST=0.0.0.0 serves other machines, and PORT is 8080 by default. HOSTS lists the names that people call it by, separated by commas, such as notes.example.com or a router's nas.lan or nas.fritz.box. The server refuses any other, apart from an address or a local name such as localhost.
- STET_BEHIND_PROXY=https says that a proxy in front of it handles TLS. With no proxy, as on a local network, set it to `none`. Passwords and cookies then travel unencrypted.
- A proxy has to let through a request of up to 20 MB to /_calls/imports/, for the largest import. An ordinary one of 2,000 lines is about 1 MB.
- DATA is the folder that it saves in, which has to be on a disk that lasts. After the first start, set DATA_THERE=1, so that it won't start empty if that disk is missing. Back it up with `out/backup --from FOLDER --to NEW_FOLDER`, and never with cp. Do so before each deploy, since an earlier release may refuse what a later one has saved.
- ADMIN_EMAIL and ADMIN_PASSWORD add an administrator. Use an address that's yours, since its mail can reset the password. If no administrator can sign in, a new address adds another.
- SMTP is the mail relay's HOST:PORT, and SMTP_LOGIN is user:password@HOST if it needs a login. MAIL_FROM is the sender's address, and SITE_URL is where a mail's links lead. Until they're set the server runs, but nobody can be invited.
