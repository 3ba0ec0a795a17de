// Takes a TA's page through office hours on the built server.
import assert from "node:assert/strict";
import { becomes, killServer, password, post, send, site, startServer } from "./server.mjs";
import { Tab } from "./tab.mjs";

const staffSite = new URL("/staff", site);
const markup = "<img src=x onerror=alert(1)>";
const signUp = async name => (await post("/signup", null, { name, password })).token;
const join = (token, question = "Why?") => post("/queue", token, { question });
const queue = () => send("GET", "/queue", prof);
const lists = (tab, id, names) => becomes(() => tab.rows(id).map(row => row[id === "calls" ? 0 : 1]), names);
const says = (tab, id, text) => becomes(() => tab.text(id), text);

async function logIn(address, name, typed = password) {
  const tab = await Tab.open(address);
  await tab.submit("account", "Log in", { name, password: typed });
  return tab;
}

await startServer();
const prof = (await post("/login", null, { name: "prof", password })).token;
const kiosk = (await post("/kiosks", prof, { label: "<i>Room 1", password })).key;
const [ann, bo, cy] = [await signUp("ann"), await signUp("bo"), await signUp("<b>cy"), await signUp("tara")];
await send("PUT", "/tas/tara", prof);

await says(await logIn(staffSite, "tara", "a wrong password"), "problem", "That name and password don't match.");
const tara = await logIn(staffSite, "tara");
await says(tara, "hours", "The queue is open.");
await tara.click("pull");
assert.equal(tara.text("problem"), "Nobody is waiting.");

// The queue shows as it fills, with what was typed as text.
await join(ann, markup);
await join(bo);
await join(cy);
await becomes(() => tara.rows("waiting"), [
  ["1", "ann", markup, "First-timer", "0 min", "No"],
  ["2", "bo", "Why?", "First-timer", "0 min", "No"],
  ["3", "<b>cy", "Why?", "First-timer", "0 min", "No"],
]);

// The minutes go up with no event. Each ping restarts the page's wait for the next one.
for (let seconds = 0; seconds < 70; seconds += 10) {
  assert.equal(tara.rows("waiting")[0][4], seconds < 60 ? "0 min" : "1 min");
  tara.passTime(10_000);
  await becomes(() => [...tara.timers].some(timer => timer.at - tara.now === 15_000), true);
}

// A double click takes one student, whether the second click comes before the reply or after it.
await Promise.all([tara.click("pull"), tara.click("pull")]);
await tara.click("pull");
tara.passTime(500);
await tara.click("pull", 2);
assert.deepEqual((await queue()).calls.map(call => call.student), ["ann"]);
await becomes(() => tara.rows("calls"), [["ann", markup, "tara", "Finish", "Skip", "Hand back"]]);
await tara.clickInRow("calls", 0, "Finish");
await lists(tara, "calls", []);

// Ending asks first.
const bosPage = await logIn(site, "bo");
await tara.click("end");
assert(tara.isShown("confirm"));
assert.equal(tara.text("confirm-text"), "End office hours? 2 students would be sent home.");
await tara.click("cancel-end");
assert(!tara.isShown("confirm"));
assert.equal((await queue()).waiting.length, 2);
await tara.click("end");
await tara.click("confirm-end");
await says(tara, "hours", "Office hours have ended.");
await lists(tara, "waiting", []);
await says(bosPage, "detail", "Office hours ended before you were seen.");

// A double click hands back one student, whether its second click comes before the reply or after
// the next call has moved up.
await post("/hours/open", prof);
const [di, ed] = [await signUp("di"), await signUp("ed")];
for (const token of [di, ed]) {
  await join(token);
  tara.passTime(500);
  await tara.click("pull");
}
await lists(tara, "calls", ["di", "ed"]);
const disPage = await logIn(site, "di");
await says(disPage, "headline", "It's your turn");
await Promise.all([1, 2].map(detail => tara.clickInRow("calls", 0, "Hand back", detail)));
await lists(tara, "calls", ["ed"]);
await tara.clickInRow("calls", 0, "Hand back", 2);
assert.deepEqual([tara.text("notice"), tara.text("problem")], ["di was handed back.", ""]);
await lists(tara, "waiting", ["di"]);
assert.deepEqual((await queue()).calls.map(call => call.student), ["ed"]);
await says(disPage, "headline", "You're number 1 of 1");

// Once the hours are ended there's no line to go back to, and the page says so.
await post("/hours/end", prof);
await tara.clickInRow("calls", 0, "Hand back");
assert.equal(tara.text("notice"), "ed was sent home.");
await lists(tara, "calls", []);

// A student is told that the page isn't for them.
const bosStaffPage = await logIn(staffSite, "bo");
await says(bosStaffPage, "connection", "This page is for staff, and your account isn't a TA's.");
assert(!bosStaffPage.isShown("board") && bosStaffPage.isShown("log-out"));

// Opening, with and without a closing time, and closing.
await tara.submit("open", "Open", { minutes: "1440" });
const closesAt = new Date((await queue()).closes_at);
assert(Math.abs(closesAt - Date.now() - 24 * 3600_000) < 60_000);
const dayAndTime = closesAt.toLocaleTimeString([], { weekday: "long", hour: "numeric", minute: "2-digit" });
await says(tara, "hours", `The queue is open, and closes at ${dayAndTime}.`);
await tara.submit("open", "Open", { minutes: "" });
await says(tara, "hours", "The queue is open.");
for (const token of [ann, bo, cy]) await join(token);
await tara.click("close");
await says(tara, "hours", "The queue is closed. Those waiting can still be pulled.");

// She skips a kiosk's call. The next call moves up, and the rest of a double click leaves it alone.
await post("/calls", kiosk);
tara.passTime(500);
await tara.click("pull");
await becomes(() => tara.rows("calls").map(row => [row[0], row[2]]), [["bo", "<i>Room 1"], ["<b>cy", "tara"]]);
await tara.clickInRow("calls", 0, "Skip");
assert.equal(tara.text("notice"), "bo was sent back to wait.");
await lists(tara, "calls", ["<b>cy"]);
await tara.clickInRow("calls", 0, "Skip", 2);
const waiting = [["1", "bo", "Why?", "First-timer", "0 min", "Yes"], ["2", "ann", "Why?", "Returning", "0 min", "No"]];
await becomes(() => tara.rows("waiting"), waiting);
assert.equal((await queue()).calls.length, 1);

// A page that has lost the server says so for as long as that lasts, and then reconnects.
const lost = "The connection to the server was lost. Reconnecting…";
await killServer();
await says(tara, "connection", lost);
tara.passTime(3_000);
assert.deepEqual([tara.text("connection"), tara.isShown("board")], [lost, false]);
await startServer();
await becomes(() => (tara.passTime(100), tara.isShown("board")), true);
await lists(tara, "waiting", ["bo", "ann"]);
await lists(tara, "calls", ["<b>cy"]);
assert.equal(tara.text("connection"), "");

// Once she's no longer a TA, nothing of the queue is left on her page.
await send("DELETE", "/tas/tara", prof);
await says(tara, "connection", lost);
tara.passTime(3_000);
await says(tara, "connection", "This page is for staff, and your account isn't a TA's.");
assert.deepEqual([tara.rows("waiting"), tara.rows("calls")], [[], []]);
await tara.click("log-out");
await becomes(() => tara.isShown("account"), true);
process.exit(0);
