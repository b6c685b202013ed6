#!/usr/bin/env node
// Imports 2,000 lines with every cell at its longest into the built server, for 1, 500 and 2,000
// new people, and then previews each file again. Then one file closes the cases of the 500, and
// another opens new ones, which start with their details.
import assert from "node:assert/strict";
import { spawn } from "node:child_process";
import { randomUUID } from "node:crypto";
import { once } from "node:events";
import { mkdtempSync, rmSync } from "node:fs";
import { tmpdir } from "node:os";
import { join } from "node:path";
import { setTimeout as sleep } from "node:timers/promises";

const url = `http://127.0.0.1:${process.env.PORT}`;
const admin = { email: "admin@example.com", password: "a-long-password-for-a-test" };
const folder = mkdtempSync(join(tmpdir(), "import-"));
const server = spawn(process.env.PROGRAM, {
  env: {
    ...process.env,
    DATA: join(folder, "data"),
    ADMIN_EMAIL: admin.email,
    ADMIN_PASSWORD: admin.password,
    SMTP: "log",
  },
  stdio: "ignore",
  timeout: 300_000,
});
const exited = once(server, "exit");

let cookie = "";

async function call(path, args) {
  const started = Date.now();
  const reply = await fetch(`${url}/_calls/${path}`, {
    method: "POST",
    headers: { "content-type": "application/json", "idempotency-key": randomUUID(), origin: url, cookie },
    body: JSON.stringify(args),
  });
  const text = await reply.text();
  assert.equal(reply.status, 200, `${path}: ${text}`);
  cookie = reply.headers.getSetCookie()[0]?.split(";")[0] ?? cookie;
  if (/^(imports|chase)/.test(path)) console.log(`${path} took ${Date.now() - started} ms`);
  return text && JSON.parse(text);
}

function row(n, people) {
  const long = "𠮷".repeat(100); // Each of these takes four bytes.
  const email = `${people}-${n % people}`.padEnd(64, "x") + `@${"long.".repeat(35)}example.com`;
  const cells = [
    email, long, `${n + 1}`, "12/2/2020", "10/3/2020", "Returned", "24/2/2020", long.repeat(5),
    long, long, "", long, "1".repeat(100), long, long, long,
  ];
  return { number: n + 2, cells, has_extra_cells: false };
}

// The same line at other details or with another result, dated `day`.
function restated(line, result, day, member_number, more_dollars = 0) {
  const [email, name, amount, payday, deadline, , , reason, fund] = line.cells;
  const cells = [
    email, name, `${Number(amount) + more_dollars}`, payday, deadline, result, day, reason,
    fund, name, "WAT0100AU", member_number, "", "", "", "",
  ];
  return { ...line, cells };
}

async function import_all(rows, outcome) {
  const report = { file_name: "results.csv", rows };
  const seen = await call("imports/preview", { report });
  assert.equal(seen.lines.filter((line) => line.outcome === outcome).length, 2000);
  await call("imports/confirm", { report, seen });
  return seen;
}

// Enters member number 222 for this person, and resends all that they're owed.
async function resend_to_222(employee_id) {
  const { name, entry_revision, standing: { today, payments } } = await call("cases/one", { employee_id });
  const account = { regulated: { usi: "WAT0100AU", member_number: "222" } };
  const details = { fund_name: name, member_name: name, account };
  await call("corrections/enter", { employee_id, seen: entry_revision, details });
  const ticked = payments.map((payment) => payment.id);
  await call("resends/mark_resent", { employee_id, seen: { details, payments }, known: 1, ticked, sent_on: today, reference: "" });
}

async function carry_over_for_500() {
  for (const it of (await call("chase/list", {})).rows) {
    if (it.payment_count === 4) await resend_to_222(it.id);
  }

  const { today } = await call("chase/list", {});
  const rows = Array.from({ length: 2000 }, (_, n) => row(n, 500));
  await import_all(rows.map((line) => restated(line, "Accepted", today, "222")), "accepted");
  await import_all(rows.map((line) => restated(line, "Returned", today, "111", 2000)), "new_return");
  assert.equal((await call("chase/list", {})).rows.filter((it) => it.move === "payroll").length, 500);
}

try {
  for (let tries = 0; !(await fetch(`${url}/healthz`).catch(() => null))?.ok; tries++) {
    assert(tries < 600, "the server didn't start");
    await sleep(100);
  }

  await call("account/sign_in", admin);
  let listed = 0;
  for (const people of [1, 500, 2000]) {
    const rows = Array.from({ length: 2000 }, (_, n) => row(n, people));
    assert.equal((await import_all(rows, "new_return")).invitees.length, people);

    listed += people;
    assert.equal((await call("chase/list", {})).rows.length, listed);
    const again = await call("imports/preview", { report: { file_name: "results.csv", rows } });
    assert.equal(again.lines.filter((line) => line.outcome === "already_recorded").length, 2000);
  }

  await carry_over_for_500();
} finally {
  server.kill("SIGKILL");
  await exited;
  rmSync(folder, { recursive: true });
}
