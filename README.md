# Came Back

A payroll clerk's chase list for super contributions that a fund has returned. The clerk records each amount and its deadline, and chases the employee. The employee signs in, sees what came back and why, and corrects their fund details. The clerk resends the money, and the case closes when the fund has accepted all of it. If another return is recorded within 90 days of that, its case starts with the details that worked. The app keeps the record, and moves no money itself.

    ADMIN_EMAIL=you@example.com ADMIN_PASSWORD=a-long-password stet run --watch

Open http://127.0.0.1:8081, sign in with those, and press **Record a return**. Invitations and reminders are printed instead of mailed, so open an invitation's link in a private window to be the employee. Clerks are invited from **People**. This and `stet test` need Node 22.15 or later.

To take returns and acceptances from the clearing house's report instead of typing them, press **Import results** on the chase list. That screen has a blank CSV file with the headings, and shows a preview before it saves anything.

NOTES.md has the rules, and any questions that are still open.

## Limits

**Who gives the details**

- The app trusts the email address that payroll typed. Whoever gets the invitation can see that case, and give fund details that show as the employee's. One clerk can change that address until the invitation is used, even to their own, and the employee isn't told.
- When a clerk enters details, no warning email goes if the employee's account is disabled or mail isn't set up. A clerk can disable an account, enter details and enable it again, and the history only shows the details.
- A colleague's amount that's recorded on the wrong case can put his name and number in the employee's form. If she sends that number, striking out his amount doesn't withdraw it. If his amount is resent and accepted on her case, his details can be carried into her next one.

**Paying and putting mistakes right**

- A clerk is only told of changed details while the case stays open on their screen. After leaving it, even by Back or a reload, check the details against where the money was paid.
- Mark a resend as soon as it's paid. If another amount bounces from those details first, it can't be marked as resent or accepted there. It stays owed, and nothing warns against paying it twice.
- The details that a return came back from can only be mended by striking it out and recording it again. If it was the only amount, that opens a new case without the employee's answer, so enter that again.
- The app can't tell a real change of name from a respelling, such as an accent or a lookalike letter. Either makes bounced details count as new, unless the account was closed or the fund wasn't found.

**Imports**

- Money is matched by its sum and payday alone, so an import can show it as owed twice. A line is a new return if it joins two amounts, has another payday, or is only a part of what was accepted. It can be one too if a clerk has added two equal contributions together, or if the money has been accepted and the line's details differ from those that were typed. Check each "New return" for someone who already has a case.
- A real second contribution with the same sum, payday and details in a later file reads "Already recorded", and has to be entered by hand.
- Bounced details stay usable if the line has them wrong, as when Excel drops the zeros of 004471 or the file is cut off in its last line. So keep those columns as text. A closed account can also be given again under another name if its Reason is worded differently, as in "Member account closed", or the return was already typed with another reason.

**Mail and reminders**

- Mail that the relay refuses still counts as sent, and only the server's log has the failure. Reminders that were held up are all sent later, even once the employee has answered.
- Reminders can be miscounted. Details that were entered and then withdrawn count as an answer, so a second email can go that day. A reminder that's logged late counts against details that were given after it, so none may show as due.
- When a clerk reminds another clerk who has never signed in, no new invitation goes with it.

**Administrators**

- An administrator's invitation can't be mended, so withdraw it and send another.
- Disabling an administrator leaves the invitations that they sent working, so withdraw those on **People**.

## What's proved, and what's tested

The proofs trust Stet's libraries, such as its store and sign-in, and only cover calls that finish. They go by what was typed or imported, so they can't tell that a clerk chose the wrong person or mistyped a number. Many rest on whether two names match, which is only partly proved: see "Comparing details" below.

### Proved of every change that's saved

These also cover any route that's added later, and are checked again on each save. They say what can't be saved. That a valid request is taken, that it saves what was asked, and what its history entry says are only tested. Data that an earlier release saved isn't checked again.

- An amount is only marked as resent to the latest details. It never is if they're turned down or withdrawn, or have bounced in any of that person's cases.
- Numbers that came back as closed or not found count as bounced under any name. Closed ones do at any service address too.
- Neither an employee nor a clerk can give details that have bounced.
- Details are only carried into a case as it opens, and are exactly ones at which that person's money was accepted, on the date that's saved with them. They hadn't bounced by then, even by the return that opened the case. They match the last details that the person had, and those weren't turned down or withdrawn.
- A new case starts with nothing marked as resent.
- No correction is dropped or altered, and one that's turned down or withdrawn stays so. Until the case closes, only payroll can give turned-down details again.
- Once an amount is struck out, the details that payroll entered while it stood stay just as long as a resend to them stands. They're withdrawn by the strike-out, or else by the change that takes back the last such resend. Nothing else withdraws details. Noting that it was payroll who entered them is only tested, and so is warning the clerk. Details and strike-outs that were saved before these rules are left out.
- No amount is dropped, or accepted without being resent. None is resent while it's with the fund or accepted, or struck out while a resend of it stands.
- The sum that's with the fund, or accepted, is the sum that was marked as resent. This leaves out taking back a bounce that the first release saved.
- A person's next case only opens once each amount in their last has been accepted or struck out. The last one never changes after that.
- No change makes the same sum and payday outstanding twice for one person, unless their case had such a pair already.
- No return, resend or acceptance is dated after today, or before that amount's payday or last step. No amount is given a payday before 1 July 1992. Working out today's date in Sydney is only tested.
- Only payroll can change someone else's case or name. In their own case, an employee can only add details, and only while it's open.
- Every change to a case adds to its history. No entry is ever altered or removed, and nor is the record that a line was imported. An address that's recorded as mended stays so.

### Proved of what the server replies

- The chase list has each person with an amount outstanding exactly once, and nobody else, earliest deadline first. Each row has that person's move, earliest outstanding deadline and outstanding total. The rest of a row, and how the page shows the list, are only tested.
- When an employee looks at their case or their account, or corrects their details, the reply depends on nobody else's case or name, and on nothing in any history. That includes refusals. It doesn't cover a colleague's details that a clerk has put on their case by mistake.
- A clerk's notes, and their reasons for taking back or striking out, never reach those replies.

The last two say nothing of timing or mail. That payroll's routes refuse an employee, and that the other account routes tell them nothing, is only tested.

A new route isn't covered by those two until it's added to src/privacy.stet. But the compiler checks that only the store's rules and two functions in src/access.stet can open a case or a history. One is proved to open only the caller's own case, and the other needs a caller from payroll.

### Proved of the function that decides

Each of these is proved of one function. That the routes give it the right values, such as all of a person's amounts in order, is only tested. So is what they and the screens do with its answer. A route may also refuse more than the function does, such as a mistyped USI or a screen that's behind.

Comparing details:
- Details are the same exactly when they're for the same kind of fund, and every number and the name on the account match. In a number, only the letters A to Z and the digits count, and capitals make no difference.
- In a name, invisible characters make no difference. Nor do the common shapes of apostrophe and dash, or a full stop or comma in place of a space.
- The rest of comparing names is only tested, **including that two different names don't match.** So is reading full-width characters.

Cases:
- A case is open exactly until each of its amounts has been accepted or struck out.
- The outstanding total is the sum of the amounts that are back or with the fund. It's only zero once the case has closed.
- When money is back, it's payroll's move if there are details to use, and otherwise the employee's. When none is back, it's neither's.
- A correction is taken exactly when the case is open, the details haven't bounced, and an employee isn't repeating ones that were turned down in it.
- Withdrawn details, and the reason for turning them down, make no difference to the case as it's shown. Clearing them from a form that's open is only tested.

Amounts:
- An amount can be marked as resent exactly when the money is back and there are details to use. It can be accepted or bounced exactly when it's with the fund, and struck out exactly when it's back and no resend of it stands.
- An amount can only be changed while it's outstanding, and its sum only while the money is back.
- Accepting, bouncing, changing or striking out an amount alters nothing else about it. Taking back a resend, an acceptance or a bounce leaves it as it was before.
- A return counts as a duplicate exactly when NOTES.md says, and an amount can't be changed into one.
- An accepted amount counts as having come back exactly when a later return of the same sum and payday stands. So no two with the same sum and payday both count as accepted.
- A closed case's total and count are those of the amounts that still count as accepted, and it's listed exactly when it has one.

Carrying details over:
- The last acceptance goes by its date, then by the date of the resend, and then by which amount was recorded later. Money that has come back since is left out.
- Its details are chosen exactly when it's no more than 90 days old, they haven't bounced, and they match the last that the person had, which weren't turned down or withdrawn.
- Carried details can be resent to at once, and carrying them changes no amount and no earlier case.
- That a new case is in fact given the chosen details, and that nobody is emailed, are only tested.

Importing:
- A line changes nothing if it's found to have been applied before, even as an earlier release read it, or if its Name doesn't match the person's. Recording each applied line, finding it again, and working out that earlier reading are only tested.
- An import's plan invites no address that's recorded as mended. Recording each mending, matching two spellings of an address, and the reason that's shown are only tested.
- A line only accepts or bounces an amount of its own sum and payday that's with the fund at its details. A new return has just what was read from the line.
- A line is only "Not being chased" if it's an acceptance, and no such amount is outstanding.
- Reading the file, which kind of fund a line is for, finding each line's person, the order of the lines, and the rest of which outcome a line gets are only tested.

### Only tested

Everything else is only tested: the other totals, reminders, the limit on deadlines, the checks on ABNs, USIs and skipped fields, refusing a screen that's behind, stopping a clerk after someone else's change, the spreadsheet, that an import saves just what its preview showed and a clerk could have typed, the wording of refusals, mail, invitations, accounts and every screen.

The tests include a plain model of the rules that's compared with the running server, a tally of what the fund holds, imports compared with the same lines typed by hand, the largest import through the built server, calls that race, stale screens, lost replies, crashes and restarts. A race is tried in a sample of orders, and not in all of them.

## Finding your way

- src/employee_file.stet and src/payment.stet are a case and how it may change. Start there.
- src/carry_over.stet chooses the details that a new case starts with.
- src/state.stet and src/file_rules.stet are the rules on every save, and src/access.stet says who may see what.
- share/funds.stet and share/spelling.stet say which details count as the same.
- An import goes from share/report.stet, which reads the file in the browser, through src/report_line.stet, src/outcomes.stet and src/import_plan.stet, to src/imports.stet, which saves it.
- site/src/details_watch.stet is how a resend is stopped once after someone else changes the details.
- src/privacy.stet and src/batches.stet are only proofs.
- The other files in src/ export what the screens in site/src/ call. share/ has what both sides use.

The page uses Stet's look, data_table, dialog, menus, tabs, toasts, combobox, uploads, avatar and icons. It leaves out three parts that might fit. An import doesn't use the queue of uploads, since the file is read in the browser so that its other columns are never sent. A case's payments aren't a data_table, since each is a progress track with nothing to sort or filter. The history doesn't use relative_time, since a record for audit needs the date and the time.

## Putting it online
Stet's pages are experimental, and `stet doc KNOWN.pages` lists their known bugs.

For a hosting service, run `stet release --verify --target x86_64-linux-gnu` and then `stet deploy docker`, which adds a Dockerfile and out/backup. Ship everything in out/, and give it these settings. `stet doc DEPLOY BACKUPS` has the rest.
- HOST=0.0.0.0 serves other machines, and PORT is 8080 by default. HOSTS lists the names that people call it by, separated by commas, such as notes.example.com or a router's nas.lan or nas.fritz.box. The server refuses any other, apart from an address or a local name such as localhost.
- STET_BEHIND_PROXY=https says that a proxy in front of it handles TLS. With no proxy, as on a local network, set it to `none`. Passwords and cookies then travel unencrypted.
- A proxy has to let through a request of up to 20 MB to /_calls/imports/, for the largest import. An ordinary one of 2,000 lines is about 1 MB.
- DATA is the folder that it saves in, which has to be on a disk that lasts. After the first start, set DATA_THERE=1, so that it won't start empty if that disk is missing. Back it up with `out/backup --from FOLDER --to NEW_FOLDER`, and never with cp. Do so before each deploy, since an earlier release may refuse what a later one has saved.
- ADMIN_EMAIL and ADMIN_PASSWORD add an administrator. Use an address that's yours, since its mail can reset the password. If no administrator can sign in, a new address adds another.
- SMTP is the mail relay's HOST:PORT, and SMTP_LOGIN is user:password@HOST if it needs a login. MAIL_FROM is the sender's address, and SITE_URL is where a mail's links lead. Until they're set the server runs, but nobody can be invited.
