// Tries the staff's page on the built server.
import assert from "node:assert/strict";
import { dayAndTime, pressLogIn, pressOpen, pressPull, says } from "./actions.mjs";
import { inRoom, openTab } from "./room.mjs";
import { becomes } from "./server.mjs";

const markup = "<img src=x onerror=alert(1)>";
const lost = "The connection to the server was lost. Reconnecting…";
const forbidden = "This page is for staff, and your account isn't a TA's.";
const lists = (page, id, names) => becomes(() => page.rows(id).map(row => row[id === "calls" ? 0 : 1]), names);

await inRoom("a TA logs in, and finds nobody to pull", async () => {
  const page = await openTab("/staff");
  await pressLogIn(page, "tara", "a wrong password");
  await says(page, "problem", "That name and password don't match.");
  await pressLogIn(page, "tara");
  await says(page, "hours", "The queue is open.");
  await page.click("pull");
  assert.equal(page.text("problem"), "Nobody is waiting.");
});

await inRoom("a student is told that the page isn't for them", async () => {
  const page = await openTab("/staff");
  await pressLogIn(page, "bo");
  await says(page, "connection", forbidden);
  assert(!page.isShown("board") && page.isShown("log-out"));
});

await inRoom("the queue shows as it fills, with what was typed as text", async ({ tara, ann, bo, signUp }) => {
  const [page, cy] = [await tara.openPage(), await signUp("<b>cy")];
  await ann.join(markup);
  await bo.join();
  await cy.join();
  await becomes(() => page.rows("waiting"), [
    ["1", "ann", markup, "First-timer", "0 min", "No"],
    ["2", "bo", "Why?", "First-timer", "0 min", "No"],
    ["3", "<b>cy", "Why?", "First-timer", "0 min", "No"],
  ]);
});

await inRoom("the minutes go up with no event", async ({ tara, ann, bo }) => {
  await ann.join();
  const page = await tara.openPage();
  for (let seconds = 0; seconds < 70; seconds += 10) {
    assert.equal(page.rows("waiting")[0][4], seconds < 60 ? "0 min" : "1 min");
    page.passTime(10_000);

    // Each ping restarts the page's wait for the next one.
    await becomes(() => [...page.timers].some(timer => timer.at - page.now === 15_000), true);
  }

  // A new wait starts from nothing, however long the page has been open.
  await bo.join();
  await becomes(() => page.rows("waiting")[1]?.[4], "0 min");
});

await inRoom("a double click pulls one student, before the reply or after it", async ({ tara, ann, bo, names }) => {
  await ann.join(markup);
  await bo.join();
  const page = await tara.openPage();
  await Promise.all([page.click("pull"), page.click("pull")]);
  await page.click("pull");
  page.passTime(500);
  await page.click("pull", 2);
  assert.deepEqual(await names(), [["ann"], ["bo"]]);
  await becomes(() => page.rows("calls"), [["ann", markup, "tara", "Finish", "Skip", "Hand back"]]);
});

await inRoom("a student whose call is finished is listed as returning next time", async ({ tara, ann, bo, pull }) => {
  await ann.join();
  await pull();
  const page = await tara.openPage();
  await page.clickInRow("calls", 0, "Finish");
  await lists(page, "calls", []);
  await ann.join();
  await bo.join();
  await becomes(() => page.rows("waiting"), [
    ["1", "bo", "Why?", "First-timer", "0 min", "No"],
    ["2", "ann", "Why?", "Returning", "0 min", "No"],
  ]);
});

await inRoom("a double click skips a kiosk's call, and not the one that moves up", async room => {
  const { tara, bo, signUp, addKiosk, names } = room;
  const [page, cy, kiosk] = [await tara.openPage(), await signUp("<b>cy"), await addKiosk("<i>Room 1")];
  await bo.join();
  await cy.join();
  await tara.post("/hours/close");
  await kiosk.pull();
  await pressPull(page);
  await becomes(() => page.rows("calls").map(row => [row[0], row[2]]), [["bo", "<i>Room 1"], ["<b>cy", "tara"]]);

  await page.clickInRow("calls", 0, "Skip");
  assert.equal(page.text("notice"), "bo was sent back to wait.");
  await lists(page, "calls", ["<b>cy"]);
  await page.clickInRow("calls", 0, "Skip", 2);
  await becomes(() => page.rows("waiting"), [["1", "bo", "Why?", "First-timer", "0 min", "Yes"]]);
  assert.deepEqual(await names(), [["<b>cy"], ["bo"]]);
});

// Its second click may come before the reply, or after the next call has moved up.
await inRoom("a double click hands back one student", async ({ tara, ann, bo, names }) => {
  const [page, anns] = [await tara.openPage(), await ann.openPage()];
  for (const student of [ann, bo]) {
    await student.join();
    await pressPull(page);
  }

  await lists(page, "calls", ["ann", "bo"]);
  await says(anns, "headline", "It's your turn");
  await Promise.all([1, 2].map(detail => page.clickInRow("calls", 0, "Hand back", detail)));
  await lists(page, "calls", ["bo"]);
  await page.clickInRow("calls", 0, "Hand back", 2);
  assert.deepEqual([page.text("notice"), page.text("problem")], ["ann was handed back.", ""]);
  await lists(page, "waiting", ["ann"]);
  assert.deepEqual(await names(), [["bo"], ["ann"]]);
  await says(anns, "headline", "You're number 1 of 1");
});

await inRoom("once the hours are ended, a hand-back says that it sent them home", async ({ tara, ann, pull }) => {
  await ann.join();
  await pull();
  const page = await tara.openPage();
  await tara.post("/hours/end");
  await page.clickInRow("calls", 0, "Hand back");
  assert.equal(page.text("notice"), "ann was sent home.");
  await lists(page, "calls", []);
});

await inRoom("ending asks first", async ({ tara, ann, bo, names }) => {
  await ann.join();
  await bo.join();
  const [page, bos] = [await tara.openPage(), await bo.openPage()];
  await page.click("end");
  assert(page.isShown("confirm"));
  assert.equal(page.text("confirm-text"), "End office hours? 2 students would be sent home.");
  await page.click("cancel-end");
  assert(!page.isShown("confirm"));
  assert.deepEqual(await names(), [[], ["ann", "bo"]]);

  await page.click("end");
  await page.click("confirm-end");
  await says(page, "hours", "Office hours have ended.");
  await lists(page, "waiting", []);
  await says(bos, "detail", "Office hours ended before you were seen.");
});

await inRoom("opening, with and without a closing time, and closing", async ({ tara }) => {
  await tara.post("/hours/end");
  const page = await tara.openPage();
  await pressOpen(page, "1440");
  const { closes_at } = await tara.get("/queue");
  assert(Math.abs(Date.parse(closes_at) - Date.now() - 24 * 3600_000) < 60_000);
  await says(page, "hours", `The queue is open, and closes at ${dayAndTime(closes_at)}.`);
  await pressOpen(page, "");
  await says(page, "hours", "The queue is open.");
  await page.click("close");
  await says(page, "hours", "The queue is closed. Those waiting can still be pulled.");
});

// Returns Tara's page, with Ann in a call and Bo waiting.
async function openBusyPage({ tara, ann, bo, pull }) {
  await ann.join();
  await bo.join();
  await pull();
  return tara.openPage();
}

await inRoom("a page that has lost the server says so while that lasts, and then reconnects", async room => {
  const page = await openBusyPage(room);
  await room.whileServerIsDown(async () => {
    await says(page, "connection", lost);
    page.passTime(3_000);
    assert.deepEqual([page.text("connection"), page.isShown("board")], [lost, false]);
  });

  await becomes(() => (page.passTime(100), page.isShown("board")), true);
  await lists(page, "waiting", ["bo"]);
  await lists(page, "calls", ["ann"]);
  assert.equal(page.text("connection"), "");
});

await inRoom("nothing of the queue is left on a former TA's page", async room => {
  const page = await openBusyPage(room);
  await room.prof.delete("/tas/tara");
  await says(page, "connection", lost);
  page.passTime(3_000);
  await says(page, "connection", forbidden);
  assert.deepEqual([page.rows("waiting"), page.rows("calls")], [[], []]);
  await page.click("log-out");
  await becomes(() => page.isShown("account"), true);
});

process.exit(0);
