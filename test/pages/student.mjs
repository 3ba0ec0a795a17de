// Takes students' pages through office hours on the built server.
import assert from "node:assert/strict";
import { becomes, killServer, password, post, send, site, startServer } from "./server.mjs";
import { Tab } from "./tab.mjs";

const room = "Salle n° 12 <b>";
const shows = (tab, headline, ...controls) =>
  becomes(() => [tab.text("headline"), ...tab.controls()], [headline, ...controls]);
const signedIn = ["change-password", "log-out"];
const isLoggedOut = tab => shows(tab, "", "account");
const isConnecting = tab => shows(tab, "Connecting…", ...signedIn);
const isNotInQueue = tab => shows(tab, "You're not in the queue", "join", ...signedIn);
const isNumber = (tab, place) => shows(tab, `You're number ${place}`, "leave", ...signedIn);
const isCalled = tab => shows(tab, "It's your turn", "leave", ...signedIn);
const join = (tab, question = "Why?") => tab.submit("join", "Join the queue", { question });

async function enter(tab, button, name, typed = password, code = "") {
  await isLoggedOut(tab);
  await tab.submit("account", button, { name, password: typed, "course-code": code });
}

await startServer();
const prof = (await post("/login", null, { name: "prof", password })).token;
const kiosk = (await post("/kiosks", prof, { label: room, password })).key;
const [ann, bo] = [await Tab.open(site), await Tab.open(site)];

// Signing up, and its refusals.
await enter(ann, "Sign up", "prof");
assert.equal(ann.text("problem"), "That name is taken.");
await enter(ann, "Sign up", "ann", "short");
assert.match(ann.text("problem"), /needs 8 characters/);
for (const name of ["ann ", "ann/bo", "李".repeat(22)]) {
  await enter(ann, "Sign up", name);
  assert.match(ann.text("problem"), /^That name can't be used/);
}

await enter(ann, "Log in", "ann");
assert.equal(ann.text("problem"), "That name and password don't match.");
await enter(ann, "Sign up", "ann");
await enter(bo, "Sign up", "bo");
await isNotInQueue(ann);
await isNotInQueue(bo);

// Joining.
await join(ann, " ");
assert.match(ann.text("problem"), /can't be blank/);
await join(ann);
await isNumber(ann, "1 of 1");
assert.deepEqual([ann.text("problem"), ann.elements.get("question").value], ["", ""]);
await join(bo);
await isNumber(ann, "1 of 2");
await isNumber(bo, "2 of 2");
assert.equal(bo.document.title, "You're number 2 of 2");
assert.equal(bo.text("detail"), "This is your first visit today.");
assert.equal(bo.text("leave"), "Leave the queue");

// Being called, skipped and helped.
const call = await post("/calls", kiosk);
await isCalled(ann);
assert.equal(ann.text("detail"), `Go to ${room}.`);
await post(`/calls/${call.id}/skip`, kiosk);
await isNumber(ann, "2 of 2");
assert.match(ann.text("detail"), /You missed a call/);
await post("/calls", kiosk);
await isCalled(bo);
assert.equal(bo.text("leave"), "I've been helped");
await bo.click("leave");
await isNotInQueue(bo);
await join(bo);
await isNumber(bo, "2 of 2");
assert.match(bo.text("detail"), /You've been helped today/);

// The server's pings keep a quiet page connected, but silence takes its position down.
await isNumber(ann, "1 of 2");
for (let round = 0; round < 2; round++) {
  ann.passTime(10_000);
  await becomes(() => [...ann.timers].map(timer => timer.at - ann.now), [15_000]);
  await isNumber(ann, "1 of 2");
}

ann.passTime(15_000);
await isConnecting(ann);
ann.passTime(3_000);
await isNumber(ann, "1 of 2");

// A page keeps trying while the server is down, and finds its place again afterward.
await killServer();
await isConnecting(ann);
await isConnecting(bo);
ann.passTime(3_000);
await becomes(() => [...ann.timers].some(timer => timer.at - ann.now <= 3_000), true);
await startServer();
for (const tab of [ann, bo]) tab.passTime(3_000);
await isNumber(ann, "1 of 2");
await isNumber(bo, "2 of 2");

// Leaving, and logging out, which ends the session and keeps the place.
await ann.click("leave");
await isNotInQueue(ann);
await isNumber(bo, "1 of 1");
const token = bo.localStorage.token;
await bo.click("log-out");
await isLoggedOut(bo);
const headers = { authorization: `Bearer ${token}` };
assert.equal((await fetch(new URL("/queue/me", site), { headers })).status, 401);
await enter(bo, "Log in", "bo");
await isNumber(bo, "1 of 1");

// A session that ends elsewhere brings back the form.
await post("/logout", bo.localStorage.token);
await isConnecting(bo);
bo.passTime(3_000);
await isLoggedOut(bo);

// Ann and Bo share a laptop. Its buttons act for whoever logged in last, so no tab may go on showing
// another's place, or a form by which a second student could log in.
const first = await Tab.open(site);
const second = await Tab.open(site, first.browser);
await enter(first, "Log in", "bo");
for (const tab of [first, second]) await isNumber(tab, "1 of 1");
await second.click("log-out");
for (const tab of [first, second]) await isLoggedOut(tab);
await enter(second, "Log in", "ann");
for (const tab of [first, second]) await isNotInQueue(tab);

// Once the course has a code, a newcomer needs it, and Bo doesn't.
await send("PUT", "/course/code", prof, { code: "maple-7-river" });
const cy = await Tab.open(site);
for (const code of ["", "Maple-7-river"]) {
  await enter(cy, "Sign up", "cy", password, code);
  assert.match(cy.text("problem"), /^The course code is missing or wrong/);
}

await enter(cy, "Sign up", "cy", password, "maple-7-river");
await isNotInQueue(cy);
await join(cy);
await isNumber(cy, "1 of 2");  // Bo has been helped today.
await enter(bo, "Log in", "bo");
await isNumber(bo, "2 of 2");

// A change of password that's refused says why.
const changePassword = (tab, from, to) =>
  tab.submit("change-password", "Change password", { "old-password": from, "new-password": to });
await changePassword(cy, "a wrong password", "her second password");
assert.equal(cy.text("problem"), "That isn't your current password.");
await changePassword(cy, password, "short");
assert.match(cy.text("problem"), /needs 8 characters/);
assert.equal(cy.text("notice"), "");

// One that works leaves her place in each of her tabs, with no wait for a retry.
const cysOther = await Tab.open(site, cy.browser);
await isNumber(cysOther, "1 of 2");
await changePassword(cy, password, "her second password");
assert.deepEqual([cy.text("problem"), cy.text("notice")], ["", "Your password has been changed."]);
assert.deepEqual(["old-password", "new-password"].map(id => cy.elements.get(id).value), ["", ""]);
await join(first);
for (const tab of [cy, cysOther]) await isNumber(tab, "1 of 3");

// On a slow network the page tries its old token again, and the refusal may come before or after
// the new token.
for (const refusalIsLate of [false, true]) {
  const [releaseToken, releaseRefusal] = [cy.hold("/password"), cy.hold("/queue/me/events")];
  const changed = changePassword(cy, "her second password", "her second password");
  await isConnecting(cy);
  cy.passTime(3_000);
  if (!refusalIsLate) {
    releaseRefusal();
    await isLoggedOut(cy);
  }

  releaseToken();
  await changed;
  releaseRefusal();
  for (const tab of [cy, cysOther]) await isNumber(tab, "1 of 3");
}

await first.click("leave");
await post("/calls", kiosk);
for (const tab of [cy, cysOther]) await isCalled(tab);

// After a reset the page asks her to log in, and she's still called.
await send("PUT", "/accounts/cy/password", prof, { password, new_password: "her third password" });
await isConnecting(cy);
cy.passTime(3_000);
await enter(cy, "Log in", "cy", "her third password");
await isCalled(cy);

// A student who misses two calls is told so, even after hours that were open are opened again.
await isNotInQueue(ann);
await join(ann);
await bo.click("leave");
for (let round = 0; round < 2; round++) await post(`/calls/${(await post("/calls", kiosk)).id}/skip`, kiosk);
await becomes(() => ann.text("detail"), "You missed two calls, so you lost your place.");
const closesAt = new Date((await post("/hours/open", prof, { minutes: 1440 })).closes_at);
const dayAndTime = closesAt.toLocaleTimeString([], { weekday: "long", hour: "numeric", minute: "2-digit" });
await becomes(() => ann.text("hours"), `The queue closes at ${dayAndTime}.`);
assert.match(ann.text("detail"), /^You missed two calls/);
await join(ann);
await isNumber(ann, "1 of 1");
await ann.click("leave");
await isNotInQueue(ann);
assert.equal(ann.text("detail"), "");

// Joining is offered only while the hours are open.
const cannotJoin = tab => shows(tab, "You're not in the queue", ...signedIn);
await join(bo);
await post("/hours/close", prof);
await cannotJoin(ann);
assert.equal(ann.text("hours"), "The queue is closed.");
await becomes(() => bo.text("hours"), "The queue is closed. You keep your place.");
await post("/hours/end", prof);
await cannotJoin(bo);
assert.equal(bo.text("detail"), "Office hours ended before you were seen.");
assert.equal(bo.text("hours"), "The queue is closed. Office hours have ended.");
await post("/hours/open", prof);
for (const tab of [ann, bo]) {
  await isNotInQueue(tab);
  assert.deepEqual([tab.text("detail"), tab.text("hours")], ["", ""]);
}

process.exit(0);
