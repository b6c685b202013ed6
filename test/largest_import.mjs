#!/usr/bin/env node
// Imports 2,000 lines with every cell at its longest into the built server, for 1, 500 and 2,000
// new people, and then previews each file again.
import assert from "node:assert/strict";
import { spawn } from "node:child_process";
import { randomUUID } from "node:crypto";
import { once } from "node:events";
import { mkdtempSync, rmSync } from "node:fs";
import { tmpdir } from "node:os";
import { join } from "node:path";
import { setTimeout as sleep } from "node:timers/promises";

const url = `http://127.0.0.1:${process.env.PORT}`;
const admin = { email: "admin@example.com", password: "a-long-password-for-a-test" };
const folder = mkdtempSync(join(tmpdir(), "import-"));
const server = spawn(process.env.PROGRAM, {
  env: {
    ...process.env,
    DATA: join(folder, "data"),
    ADMIN_EMAIL: admin.email,
    ADMIN_PASSWORD: admin.password,
    SMTP: "log",
  },
  stdio: "ignore",
  timeout: 300_000,
});
const exited = once(server, "exit");

let cookie = "";

async function call(path, args) {
  const started = Date.now();
  const reply = await fetch(`${url}/_calls/${path}`, {
    method: "POST",
    headers: { "content-type": "application/json", "idempotency-key": randomUUID(), origin: url, cookie },
    body: JSON.stringify(args),
  });
  const text = await reply.text();
  assert.equal(reply.status, 200, `${path}: ${text}`);
  cookie = reply.headers.getSetCookie()[0]?.split(";")[0] ?? cookie;
  console.log(`${path} took ${Date.now() - started} ms`);
  return text && JSON.parse(text);
}

function row(n, people) {
  const long = "𠮷".repeat(100); // Each of these takes four bytes.
  const email = `${people}-${n % people}`.padEnd(64, "x") + `@${"long.".repeat(35)}example.com`;
  const cells = [
    email, long, `${n + 1}`, "12/2/2020", "10/3/2020", "Returned", "24/2/2020", long.repeat(5),
    long, long, "", long, "1".repeat(100), long, long, long,
  ];
  return { number: n + 2, cells, has_extra_cells: false };
}

try {
  for (let tries = 0; !(await fetch(`${url}/healthz`).catch(() => null))?.ok; tries++) {
    assert(tries < 600, "the server didn't start");
    await sleep(100);
  }

  await call("account/sign_in", admin);
  let listed = 0;
  for (const people of [1, 500, 2000]) {
    const report = { file_name: "results.csv", rows: Array.from({ length: 2000 }, (_, n) => row(n, people)) };
    const seen = await call("imports/preview", { report });
    assert.equal(seen.lines.filter((line) => line.outcome === "new_return").length, 2000);
    assert.equal(seen.invitees.length, people);
    await call("imports/confirm", { report, seen });

    listed += people;
    assert.equal((await call("chase/list", {})).rows.length, listed);
    const again = await call("imports/preview", { report });
    assert.equal(again.lines.filter((line) => line.outcome === "already_recorded").length, 2000);
  }
} finally {
  server.kill("SIGKILL");
  await exited;
  rmSync(folder, { recursive: true });
}
