# Came Back

A payroll clerk's chase list for super contributions that a fund has returned. The clerk records each amount and its deadline, and chases the employee. The employee signs in, sees what came back and why, and corrects their fund details. The clerk resends the money, and the case closes when the fund has accepted all of it. If another return is recorded within 90 days of that, its case starts with the details that worked. The app keeps the record, and moves no money itself.

    ADMIN_EMAIL=you@example.com ADMIN_PASSWORD=a-long-password stet run --watch

Open http://127.0.0.1:8081, sign in with those, and press **Record a return**. Invitations and reminders are printed instead of mailed, so open an invitation's link in a private window to be the employee. Clerks are invited from **People**. This and `stet test` need Node 22.15 or later.

To take returns and acceptances from the clearing house's report instead of typing them, press **Import results** on the chase list. That screen has a blank CSV file with the headings, and shows a preview before it saves anything.

NOTES.md has the rules, and any questions that are still open.

## Limits

- **The app trusts the email address that payroll typed.** Whoever gets the invitation can see that case, and give fund details that show as the employee's. That could be a clerk who sent it to themselves.
- **It can't tell a real change of name from a respelling,** such as an accent or a lookalike letter. So either makes bounced details count as new, unless the account was closed or the fund wasn't found.
- **An import can't notice leading zeros that Excel has dropped.** It would bar 4471 when 004471 bounced, so keep those columns as text.
- **An import can't tell a second contribution from one that it has seen.** One with the same sum, payday and details in a later file reads "Already recorded", and has to be entered by hand.

## What's proved, and what's tested

**Proved for every mutation,** including any that's added later, and checked again as each change is saved:
- An amount is only marked as resent to the latest details, and never while they stand turned down or withdrawn, or if they've bounced in any of that person's cases. Numbers that came back as closed or not found count as bounced under any name, and closed ones at any service address too. Details that have bounced aren't saved as a correction, though an import's later line may bounce those that it has just carried over. Both go by the details that the clerk typed for the return.
- Details are only carried into a case as it opens, and are exactly those at which an amount of that same person's was accepted, on the date that's saved with them. They hadn't bounced, even by the return that opened it, and they match the last details that the person had, which weren't turned down or withdrawn. A new case starts with nothing marked as resent.
- No correction is dropped or altered, and one that's turned down or withdrawn stays so. Until the case closes, only payroll can give turned-down details again.
- Details are withdrawn exactly when payroll entered them, an amount that was recorded before them is struck out, and no resend to them stands. This leaves out details that an earlier release saved.
- No amount is dropped, accepted without being resent, resent while it's with the fund or accepted, or struck out while a resend of it stands.
- The sum that's with the fund, or accepted, is the sum that was marked as resent. This leaves out taking back a bounce that the first release saved.
- A case is only filed away once each amount has been accepted or struck out, and it never changes after that.
- No change makes the same amount and payday outstanding twice for one person, unless their case had such a pair already.
- Each new return, resend or acceptance is dated from that amount's last step, or its payday, to today. No amount is recorded or changed with a payday before 1 July 1992. Working out today's date in Sydney is only tested.
- Only payroll can change someone else's case or name. In their own case, an employee can only add details, and only while it's open.
- Every change to a case adds an entry to its history, and no entry is ever altered or removed. Nor is the record of a line that was imported.

These are about changes, and not about rows that an earlier release saved. They don't say that a route saves what it was asked to, or what a history entry says. Those are only tested, and so is the fact that a valid request is accepted.

**Proved of what the server replies:**
- The chase list has each person with an amount outstanding exactly once, and nobody else, earliest deadline first. Each row has that person's move, earliest outstanding deadline and outstanding total. The rest of a row is only tested. So is the page, which shows the rows in that order until a clerk sorts by another column.
- What an employee is sent when they look at their case or their account, or correct their details, depends on no saved case or name but their own, and on nothing in any history. That includes refusals.
- The words of a clerk's notes, and their reasons for taking back or striking out, reach no employee's case or name.

The last two trust sign-in to say who is calling, and say nothing of timing or mail. That an employee is refused by payroll's routes, and learns nothing from the other account routes, is only tested. A new export isn't covered until it's added to src/privacy.stet. But the compiler checks that only the store's rules and two functions in src/access.stet can open a case or a history. One is proved to open only the caller's own case, and the other needs a caller from payroll.

**Proved of the function that decides.** That each route calls it with the right values is only tested:
- Details are the same exactly when they're for the same kind of fund, and every number and the name on the account match. Only a number's letters and digits count, in either case. In a name, what Unicode calls invisible characters make no difference, and nor do the common shapes of apostrophe and dash, or a full stop or comma in place of a space. Ignoring a name's capitals, spacing and other lookalikes is only tested, as is reading full-width characters.
- An amount can be marked as resent exactly when the money is back and the details are usable. A correction is taken exactly when the case is open, the details haven't bounced, and an employee isn't repeating ones that were turned down in it. The route also checks their form, and that they aren't already waiting to be used.
- The last acceptance is the one with the latest date, then the latest resend, and then the amount that was recorded last, leaving out money that has come back since. Its details are chosen for a new case exactly when it's no more than 90 days old, they haven't bounced, and they match the last that the person had, which weren't turned down or withdrawn. Carried details can be resent to at once, and carrying them changes no amount and no earlier case. Putting the person's amounts in order, that a new case is given the chosen details, how they're shown, and that nobody is emailed are only tested.
- What's in withdrawn details, or in the reason for turning them down, makes no difference to the case as it's shown. Clearing them from a form that's open is only tested.
- An accepted amount counts as having come back exactly when a later return of the same sum and payday stands, so no two with the same sum and payday both count as accepted. A closed case's total and count are those of its other accepted amounts, and it's listed exactly when it has one. Putting a person's amounts in order for this is only tested.
- A case is open exactly until each of its amounts has been accepted, or struck out as recorded in error.
- It's payroll's move exactly when money is back and there are details to use, and the employee's when money is back and there are none.
- Accepting, bouncing, amending and striking out each succeed just when they should, and change nothing else in the payment. Taking back a resend, an acceptance or a bounce leaves it as it was before.
- A return counts as a duplicate exactly when NOTES.md says, and an amount can't be amended into one.
- An imported line changes nothing if it's among those that were found to have been applied before, or if its Name isn't the person's. Recording each applied line, and finding it again, are only tested.
- A line only accepts or bounces an amount of its own sum and payday that's with the fund at its details, and a new return has just what was read from the line. A line is only "Not being chased" if it's an acceptance and no such amount is outstanding. Reading the file, the order of its lines, and the rest of which outcome a line gets are only tested.
- The outstanding total is the sum of the amounts that are back or with the fund, and is only zero once the case has closed.

The proofs are about calls that return, and take the word of Stet's libraries, such as the store's.

**Everything else is only tested:** the other totals, reminders, the limit on deadlines, the checks on ABNs, USIs and skipped fields, refusing a screen that's behind, the spreadsheet, that an import saves just what its preview showed and a clerk could have typed, the wording of refusals, mail, invitations, accounts and every screen. The tests include a plain model of the rules that's compared with the running server, a tally of what the fund holds, imports compared with the same lines typed by hand, the largest import through the built server, calls that race, stale screens, lost replies, crashes and restarts. A race is tried in a sample of orders, and not in all of them.

## Finding your way

- src/employee_file.stet and src/payment.stet are a case and how it may change. Start there.
- src/carry_over.stet chooses the details that a new case starts with.
- src/state.stet and src/file_rules.stet are the rules on every save, and src/access.stet says who may see what.
- share/funds.stet and share/spelling.stet say which details count as the same.
- An import goes from share/report.stet, which reads the file in the browser, through src/report_line.stet, src/outcomes.stet and src/import_plan.stet, to src/imports.stet, which saves it.
- src/privacy.stet and src/batches.stet are only proofs.
- The other files in src/ export what the screens in site/src/ call. share/ has what both sides use.

The page uses Stet's look, data_table, dialog, menus, tabs, toasts, combobox, uploads, avatar and icons. It leaves out three parts that might fit. An import doesn't use the queue of uploads, since the file is read in the browser so that its other columns are never sent. A case's payments aren't a data_table, since each is a progress track with nothing to sort or filter. The history doesn't use relative_time, since a record for audit needs the date and the time.

## Putting it online
Stet's pages are experimental, and `stet doc KNOWN.pages` lists their known bugs.

For a hosting service, run `stet release --verify --target x86_64-linux-gnu` and then `stet deploy docker`, which adds a Dockerfile and out/backup. Ship everything in out/, and give it these settings. `stet doc DEPLOY BACKUPS` has the rest.
- HOST=0.0.0.0 serves other machines, and PORT is 8080 by default. HOSTS lists the names that people call it by, separated by commas, such as notes.example.com or a router's nas.lan or nas.fritz.box. The server refuses any other, apart from an address or a local name such as localhost.
- STET_BEHIND_PROXY=https says that a proxy in front of it handles TLS. With no proxy, as on a local network, set it to `none`. Passwords and cookies then travel unencrypted.
- A proxy has to let through a request of up to 20 MB to /_calls/imports/, for the largest import. An ordinary one of 2,000 lines is about 1 MB.
- DATA is the folder that it saves in, which has to be on a disk that lasts. After the first start, set DATA_THERE=1, so that it won't start empty if that disk is missing. Back it up with `out/backup --from FOLDER --to NEW_FOLDER`, and never with cp. Do so before each deploy, since an earlier release may refuse what a later one has saved.
- ADMIN_EMAIL and ADMIN_PASSWORD add an administrator. Use an address that's yours, since its mail can reset the password. If no administrator can sign in, a new address adds another.
- SMTP is the mail relay's HOST:PORT, and SMTP_LOGIN is user:password@HOST if it needs a login. MAIL_FROM is the sender's address, and SITE_URL is where a mail's links lead. Until they're set the server runs, but nobody can be invited.
