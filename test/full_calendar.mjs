#!/usr/bin/env node
// Runs the built server at the calendar's full size: two years in which every hour is dark, and 40
// projects that could use all of them. One of those then reserves the largest total there is.
import assert from "node:assert/strict";
import { spawn } from "node:child_process";
import { setTimeout as sleep } from "node:timers/promises";

const { PROGRAM, URL: url } = process.env;
const [email, password] = ["admin@example.com", "a-long-test-password"];
const env = { ...process.env, ADMIN_EMAIL: email, ADMIN_PASSWORD: password };
const slowest = {};
let cookie = "";

async function call(name, args) {
  const started = performance.now();
  const reply = await fetch(`${url}/_calls/${name}`, {
    method: "POST",
    headers: { "content-type": "application/json", origin: url, cookie },
    body: JSON.stringify(args),
    signal: AbortSignal.timeout(60_000),
  });
  const body = await reply.text();
  assert.equal(reply.status, 200, `${name}: ${body}`);
  cookie ||= reply.headers.getSetCookie().map((line) => line.split(";")[0]).join("; ");
  slowest[name] = Math.max(slowest[name] ?? 0, Math.round(performance.now() - started));
  return JSON.parse(body);
}

async function waitForServer() {
  for (let tries = 0; tries < 300; tries++) {
    if (await fetch(`${url}/healthz`).then((reply) => reply.ok, () => false)) return;
    await sleep(100);
  }
  assert.fail("The server didn't start.");
}

async function addApprovedProject(total, added) {
  const proposal = { title: "A survey", target: "Everything", total };
  const id = await call("proposals/propose", { proposal });
  await call("proposals/mark_window", { id, marks: { added } });
  const { version } = await call("reviews/choices", { id });
  await call("reviews/set_status", { seen: version, status: "approved" });
  return id;
}

async function fillCalendar() {
  const tomorrow = Math.floor(Date.now() / 86_400_000) + 1;
  const hours = Array.from({ length: 729 * 12 }, (_, i) => tomorrow * 12 + i);
  await call("account/sign_in", { email, password });
  await call("darkness/mark", { marks: { added: hours } });
  for (let i = 1; i < 40; i++) await addApprovedProject(200, hours);

  const id = await addApprovedProject(4380, hours);
  const wanted = await call("suggestions/for_project", { id });
  await call("reservations/reserve", { id, wanted });
  const overview = await call("progress/overview", {});
  assert.equal(overview.free, hours.length - 4380);
  assert.equal(overview.shortfall.missing, 39 * 200 - overview.free);

  await call("reservations/give_back", { id, freed: wanted });
  const calendar = await call("calendar/show", { night: null, project_id: id });
  assert.equal(calendar.dark_hours.at(-1).rivals.length, 39);
}

const server = spawn(PROGRAM, { env, stdio: "ignore" });
try {
  await waitForServer();
  await fillCalendar();
  console.log("The slowest call of each kind, in milliseconds:", slowest);
} finally {
  server.kill();
}
