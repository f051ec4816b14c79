#!/usr/bin/env node
// Runs the built server at the calendar's full size: two years in which every hour is dark, and 40
// projects that could use all of them. One of those is granted the largest total there is, and
// reserves it as suggested. It then moves one of those hours.
// Before that, every hour is taken off and put back, and a history gets its longest entries.
// Strangers then join and leave 700 proposals of that size, which mustn't stop anyone's work.
// Last, the calendar is oversubscribed, and a plan shares it out.
import assert from "node:assert/strict";
import { spawn } from "node:child_process";
import { createInterface } from "node:readline";
import { setTimeout as sleep } from "node:timers/promises";

const { PROGRAM, URL: url } = process.env;
const [email, password] = ["admin@example.com", "a-long-test-password"];
const env = { ...process.env, ADMIN_EMAIL: email, ADMIN_PASSWORD: password, SMTP: "log" };
const slowest = {};
const admin = { cookie: "" };
const mailedCodes = [];
const tomorrow = Math.floor(Date.now() / 86_400_000) + 1;
const hours = Array.from({ length: 729 * 12 }, (_, i) => tomorrow * 12 + i);

async function call(name, args, caller = admin) {
  const started = performance.now();
  const reply = await fetch(`${url}/_calls/${name}`, {
    method: "POST",
    headers: { "content-type": "application/json", origin: url, cookie: caller.cookie },
    body: JSON.stringify(args),
    signal: AbortSignal.timeout(60_000),
  });
  const body = await reply.text();
  assert.equal(reply.status, 200, `${name}: ${body}`);
  caller.cookie ||= reply.headers.getSetCookie().map((line) => line.split(";")[0]).join("; ");
  slowest[name] = Math.max(slowest[name] ?? 0, Math.round(performance.now() - started));
  return JSON.parse(body);
}

async function waitForServer() {
  for (let tries = 0; tries < 300; tries++) {
    if (await fetch(`${url}/healthz`).then((reply) => reply.ok, () => false)) return;
    await sleep(100);
  }
  assert.fail("The server didn't start.");
}

async function join(name) {
  const member = { cookie: "" };
  const account = { name, email: `${name}@example.com`, password };
  await call("account/join", { ...account, code: null }, { cookie: "" });
  for (let tries = 0; mailedCodes.length === 0; tries++) {
    assert.ok(tries < 3000, "No code was mailed.");
    await sleep(10);
  }
  await call("account/join", { ...account, code: mailedCodes.pop() }, member);
  return member;
}

async function propose(total, owner) {
  const proposal = { title: "A survey", target: "Everything", total };
  const id = await call("proposals/propose", { proposal }, owner);
  await call("proposals/mark_window", { id, marks: { added: hours } }, owner);
  return id;
}

async function addApprovedProject(total) {
  const id = await propose(total, admin);
  const { version } = (await call("progress/report", { id })).choices;
  await call("reviews/set_status", { seen: version, status: "approved" });
  return id;
}

async function raiseTotal(id, total) {
  const was = await call("proposals/details", { id });
  await call("proposals/revise", { id, change: { was, now: { ...was, total } } });
  const { version } = (await call("progress/report", { id })).choices;
  await call("requests/answer", { seen: version, is_granted: true });
}

async function writeLongestEntries() {
  const id = await addApprovedProject(4380);
  const wanted = hours.filter((hour) => hour % 2 === 0);
  for (let i = 0; i < 5; i++) {
    await call("reservations/reserve", { id, wanted });
    await call("reservations/give_back", { id, freed: wanted });
  }

  // The store ends a page early if its rows are this large.
  const newest = await call("history/of_project", { id, before: null });
  const older = await call("history/of_project", { id, before: newest.next });
  const runs = [...newest.items, ...older.items].map(({ deed }) => deed.split("; ").length);
  assert.deepEqual(runs, [...Array(10).fill(wanted.length), 1, 1, 1]);
  const { version } = (await call("progress/report", { id })).choices;
  await call("reviews/set_status", { seen: version, status: "withdrawn" });
}

async function enterDarkHours() {
  await call("darkness/mark", { marks: { added: hours, from_almanac: hours } });
  await call("darkness/mark", { marks: { removed: hours } });
  await call("darkness/mark", { marks: { added: hours, from_almanac: hours } });
  const { marked, subject } = await call("darkness/sheet", {});
  assert.deepEqual([marked, subject], [[], { darkness: hours }]);
  await call("darkness/mark", { marks: { added: hours } });
}

async function fillCalendar() {
  for (let i = 1; i < 40; i++) await addApprovedProject(200);

  const id = await addApprovedProject(1);
  await raiseTotal(id, 4380);
  const { shortfall } = await call("progress/overview", {});
  const wanted = await call("suggestions/for_project", { id });
  await call("reservations/reserve", { id, wanted });
  const overview = await call("progress/overview", {});
  assert.equal(overview.free, hours.length - 4380);
  assert.equal(overview.shortfall.missing, 39 * 200 - overview.free);
  assert.equal(overview.shortfall.missing, shortfall.missing);

  const [from, to] = [wanted[0], hours.findLast((hour) => !wanted.includes(hour))];
  await call("reservations/move", { id, from, to });
  const { movable } = await call("calendar/show", { night: null, project_id: id });
  assert.deepEqual(movable, [...wanted.slice(1), to].sort((a, b) => a - b));

  await call("reservations/give_back", { id, freed: movable });
  const calendar = await call("calendar/show", { night: null, project_id: id });
  assert.equal(calendar.dark_hours.at(-1).rival_ids.length, 39);
}

async function workAmongManyProposals() {
  for (let i = 0; i < 35; i++) {
    const stranger = await join(`stranger-${i}`);
    for (let j = 0; j < 20; j++) await propose(1, stranger);
  }

  const id = await addApprovedProject(1);
  await call("reservations/reserve", { id, wanted: await call("suggestions/for_project", { id }) });
  const calendar = await call("calendar/show", { night: null, project_id: id });
  assert.equal(calendar.chosen.reserved, 1);
  const names = Object.values(calendar.projects).map(({ name }) => name);
  assert.equal(new Set(names).size, names.length);
  const { projects } = await call("progress/overview", {});
  assert.equal(projects.filter((project) => project.status === "proposed").length, 700);
  assert.ok(projects.every((project) => project.usable === hours.length - 1));
}

async function shareOut() {
  const { projects } = await call("progress/overview", {});
  const ids = projects.filter((project) => project.status === "approved").map(({ id }) => id);
  await call("allotments/hours_that_fit", { id: ids[0] });

  // Windows that end at different times take the longest, since hours have to be swapped.
  for (const [i, id] of ids.slice(0, 39).entries()) {
    await raiseTotal(id, 230);
    await call("proposals/mark_window", { id, marks: { removed: hours.slice(8700 - 218 * i) } });
  }

  const { shortfall } = await call("progress/overview", {});
  const first_ids = ids.slice(20, 30);
  const { cuts } = await call("plans/show", { first_ids });
  assert.equal(cuts.reduce((sum, cut) => sum + cut.total - cut.planned, 0), shortfall.missing);
  await call("plans/apply", { seen: cuts, first_ids });
  assert.equal((await call("progress/overview", {})).shortfall, undefined);
}

const server = spawn(PROGRAM, { env, stdio: ["ignore", "ignore", "pipe"] });
createInterface({ input: server.stderr }).on("line", (line) => {
  const code = line.match(/^mail: +(\w{4}-\w{4}-\w{4})$/)?.[1];
  if (code) mailedCodes.push(code);
});
try {
  await waitForServer();
  await call("account/sign_in", { email, password });
  await enterDarkHours();
  await writeLongestEntries();
  await fillCalendar();
  await workAmongManyProposals();
  await shareOut();
  console.log("The slowest call of each kind, in milliseconds:", slowest);
  assert.ok(slowest["suggestions/for_project"] < 1000, "Suggestions took a second or more.");
  assert.ok(slowest["plans/show"] < 1000, "Showing a plan took a second or more.");
  assert.ok(slowest["plans/apply"] < 1000, "Applying a plan took a second or more.");
} finally {
  server.kill();
}
