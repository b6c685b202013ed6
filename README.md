# Came Back

A payroll clerk's chase list for super contributions that a fund has returned. The clerk records each amount and its deadline, and chases the employee. The employee signs in, sees what came back and why, and corrects their fund details. The clerk resends the money, and the case closes when the fund has accepted all of it. The app keeps the record, and moves no money itself.

    ADMIN_EMAIL=you@example.com ADMIN_PASSWORD=a-long-password stet run --watch

Open http://127.0.0.1:8081, sign in with those, and press **Record a return**. Invitations and reminders are printed instead of mailed, so open an invitation's link in a private window to be the employee. Clerks are invited from **People**. This and `stet test` need Node 22.15 or later.

NOTES.md has the rules, and the questions that the brief leaves open.

## What's proved, and what's tested

Proved for every mutation:
- Only payroll can change someone else's case.
- Every change to a case adds an entry to its history, and no entry is ever altered or removed. What the entry says is only tested.

Proved of the function that decides. That each route calls it with the right values is only tested:
- An amount can be marked as resent exactly when the money is back with the employer, and the details are the latest given, haven't been turned down, and have never bounced. Which retyped details count as the same is only tested.
- Details that have bounced are refused as a correction, and only an amount that's with the fund can be accepted.
- A case is open until each of its amounts has been accepted, or struck out as recorded in error. An amount can't be struck out while any resend of it stands.
- It's payroll's move exactly when money is back and there are details to use, and the employee's when money is back and there are none.
- A person's deadline is the earliest of their outstanding amounts, and the chase list's rows are sorted by it with none lost. Gathering those rows is only tested.

Checked on every change, by separate code that refuses to save it otherwise:
- A resend uses the latest details, and never ones that have bounced.
- No amount is dropped, or accepted without being resent.
- In their own case, an employee changes nothing but the details.

Cases and histories are private rows. The compiler checks that only the store's rules and two functions in src/access.stet can open one. One of those is proved to open only the caller's own case, and the other needs a caller from payroll. That no route gives anything away is tested, and not proved.

Everything else is only tested: totals, dates, the checks on ABNs and USIs, mail, accounts and every screen. The tests include a plain model of the rules, clerks acting at once, stale screens, lost replies, crashes and restarts.

## Finding your way

- src/employee_file.stet and src/payment.stet are a case and how it may change. Start there.
- src/state.stet and src/file_rules.stet are the rules on every save, and src/access.stet says who may see what.
- The other files in src/ export what the screens in site/src/ call. share/ has what both sides use.

The page uses Stet's look, data_table, dialog, menus, tabs, toasts, combobox, avatar and icons. It leaves out two parts that might fit. A case's payments aren't a data_table, since each is a progress track with nothing to sort or filter. The history doesn't use relative_time, since a record for audit needs the date and the time.

## Putting it online
Stet's pages are experimental, and `stet doc KNOWN.pages` lists their known bugs.

For a hosting service, run `stet release --verify --target x86_64-linux-gnu` and then `stet deploy docker`, which adds a Dockerfile and out/backup. Ship everything in out/, and give it these settings. `stet doc DEPLOY BACKUPS` has the rest.
- HOST=0.0.0.0 serves other machines, and PORT is 8080 by default. HOSTS lists the names that people call it by, separated by commas, such as notes.example.com or a router's nas.lan or nas.fritz.box. The server refuses any other, apart from an address or a local name such as localhost.
- STET_BEHIND_PROXY=https says that a proxy in front of it handles TLS. With no proxy, as on a local network, set it to `none`. Passwords and cookies then travel unencrypted.
- DATA is the folder that it saves in, which has to be on a disk that lasts. After the first start, set DATA_THERE=1, so that it won't start empty if that disk is missing. Back it up with `out/backup --from FOLDER --to NEW_FOLDER`, and never with cp.
- ADMIN_EMAIL and ADMIN_PASSWORD add an administrator. Use an address that's yours, since its mail can reset the password. If no administrator can sign in, a new address adds another.
- SMTP is the mail relay's HOST:PORT, and SMTP_LOGIN is user:password@HOST if it needs a login. MAIL_FROM is the sender's address, and SITE_URL is where a mail's links lead. Until they're set the server runs, but nobody can be invited.
