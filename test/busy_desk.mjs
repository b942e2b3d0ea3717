#!/usr/bin/env node
// Fills the built server with tenants who each have the most and the longest repairs allowed in a
// month, and checks that a visit can still be planned and confirmed, and then given to urgent work.
import assert from "node:assert/strict";
import { spawn } from "node:child_process";
import { setTimeout as sleep } from "node:timers/promises";

const { PROGRAM, URL } = process.env;
const [buildingCount, tenantCount, password] = [4, 8, "a-long-password"];

let log = "";
const server = spawn(PROGRAM, {
  timeout: 120_000,
  env: {
    ...process.env,
    ADMIN_EMAIL: "kit@example.com",
    ADMIN_PASSWORD: password,
    SMTP: "log",
    MAIL_FROM: "desk@example.com",
    SITE_URL: URL,
  },
});
for (const stream of [server.stdout, server.stderr]) stream.on("data", (text) => (log += text));

async function eventually(attempt) {
  for (let tries = 0; tries < 600; tries++) {
    const result = await attempt();
    if (result) return result;
    await sleep(50);
  }
  assert.fail(`Gave up waiting. The server said:\n${log}`);
}

// Returns a function that calls the server, and that keeps its own cookies.
function newClient() {
  let cookie = "";
  return async (name, args = {}) => {
    const headers = { "content-type": "application/json", origin: URL, cookie };
    const reply = await fetch(`${URL}/_calls/${name}`, { method: "POST", headers, body: JSON.stringify(args) });
    const body = await reply.text();
    assert.ok(reply.ok, `${name}: ${reply.status} ${body}`);
    cookie ||= reply.headers.getSetCookie().map((line) => line.split(";")[0]).join("; ");
    return body && JSON.parse(body);
  };
}

async function addTenant(kit, name, building_id) {
  const [tenant, email, since] = [newClient(), `${name}@example.com`, log.length];
  await kit("people/invite", { name, email, role: "tenant" });
  const [, code] = await eventually(() => log.slice(since).match(/reset#([\w.~-]+)[^\w.~-]/));
  await tenant("reset/set_password", { code, password });
  await tenant("account/sign_in", { email, password });
  await tenant("tenancies/ask", { building_id, apartment: name });
  await kit("tenancies/confirm", { seen: (await tenant("account/me")).home });
  return tenant;
}

try {
  await eventually(() => fetch(`${URL}/healthz`).catch(() => false));
  const kit = newClient();
  await kit("account/sign_in", { email: "kit@example.com", password });

  const buildings = [];
  for (let i = 0; i < buildingCount; i++) {
    buildings.push(await kit("buildings/add", { details: { name: `House ${i}`, address: "" } }));
  }

  const longest = { title: "t".repeat(80), details: "🔧".repeat(2_000), may_use_key: true, cannot_wait: true };
  for (let i = 0; i < tenantCount; i++) {
    const tenant = await addTenant(kit, `tenant${i}`, buildings[i % buildingCount]);
    for (let repair = 0; repair < 40; repair++) {
      await tenant("repairs/cancel", { id: await tenant("repairs/report", longest) });
    }

    // The caretaker reports half of the open ones, including the last that the limits allow.
    const { resident } = (await kit("people/list")).find((person) => person.name === `tenant${i}`);
    const takeDown = () => kit("on_behalf/report", { seen: resident, title: longest.title, details: longest.details });
    for (let repair = 0; repair < 20; repair++) {
      const id = repair % 2 ? await takeDown() : await tenant("repairs/report", longest);
      if (repair % 2) await tenant("repairs/set_key", { id, may_use_key: true });
      await kit("jobs/set_length", { id, minutes: 10 });
    }
    await assert.rejects(takeDown, /has reached the limit of 20 open repairs/);
  }

  const began = performance.now();
  const { offers } = await kit("proposals/board");
  const jobs = await kit("jobs/list", { is_closed: false });
  console.log(`${offers.length} proposals for ${jobs.length} jobs in ${Math.round(performance.now() - began)} ms`);

  assert.equal(jobs.filter((job) => job.is_reported_by_caretaker).length, tenantCount * 10);

  await kit("visits/confirm", { seen: offers.at(-1).proposal });
  assert.equal((await kit("diary/entries"))[0].stops.length, 24);
  assert.equal((await kit("jobs/list", { is_closed: true })).length, tenantCount * 40);

  const waiting = (await kit("jobs/list", { is_closed: false })).filter((job) => job.status === "waiting");
  for (const { id, urgency } of waiting) await kit("jobs/set_urgent", { seen: { id, urgency }, is_urgent: true });
  const board = await kit("proposals/board");
  assert.equal(board.urgent.length, tenantCount * 20 - 24);
  const { proposal } = board.offers.find((offer) => offer.proposal.comes_off.length > 0);
  await kit("visits/confirm", { seen: proposal });
  const { stops } = (await kit("diary/entries"))[0];
  assert.deepEqual([stops.length, stops.filter((stop) => stop.outcome === "taken_off").length], [40, 16]);
} finally {
  server.kill();
}
