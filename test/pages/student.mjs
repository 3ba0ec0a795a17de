// Tries the student's page on the built server.
import assert from "node:assert/strict";
import { dayAndTime, pressChangePassword, pressJoin, pressLogIn, pressSignUp, says } from "./actions.mjs";
import { inRoom, openTab } from "./room.mjs";
import { becomes, password } from "./server.mjs";

const shows = (page, headline, ...controls) =>
  becomes(() => [page.text("headline"), ...page.controls()], [headline, ...controls]);
const signedIn = ["change-password", "log-out"];
const isLoggedOut = page => shows(page, "", "account");
const isConnecting = page => shows(page, "Connecting…", ...signedIn);
const isNotInQueue = page => shows(page, "You're not in the queue", "join", ...signedIn);
const cannotJoin = page => shows(page, "You're not in the queue", ...signedIn);
const isNumber = (page, place) => shows(page, `You're number ${place}`, "leave", ...signedIn);
const isCalled = page => shows(page, "It's your turn", "leave", ...signedIn);

await inRoom("signing up, and its refusals", async () => {
  const page = await openTab("/");
  async function isRefused(pressed, why) {
    await pressed;
    assert.match(page.text("problem"), why);
    await isLoggedOut(page);
  }

  await isLoggedOut(page);
  await isRefused(pressSignUp(page, "prof"), /^That name is taken\.$/);
  await isRefused(pressSignUp(page, "cy", "short"), /needs 8 characters/);
  for (const name of ["cy ", "cy/di", "李".repeat(22)]) {
    await isRefused(pressSignUp(page, name), /^That name can't be used/);
  }

  await isRefused(pressLogIn(page, "cy"), /^That name and password don't match\.$/);
  await pressSignUp(page, "cy");
  await isNotInQueue(page);
});

await inRoom("once the course has a code, a newcomer needs it, and others don't", async ({ prof, bo }) => {
  await bo.join();
  await prof.put("/course/code", { code: "maple-7-river" });
  const [cys, bos] = [await openTab("/"), await openTab("/")];
  for (const code of ["", "Maple-7-river"]) {
    await pressSignUp(cys, "cy", password, code);
    assert.match(cys.text("problem"), /^The course code is missing or wrong/);
    await isLoggedOut(cys);
  }

  await pressSignUp(cys, "cy", password, "maple-7-river");
  await isNotInQueue(cys);
  await pressJoin(cys);
  await isNumber(cys, "2 of 2");
  await pressLogIn(bos, "bo");
  await isNumber(bos, "1 of 2");
});

await inRoom("joining and leaving", async ({ ann, bo }) => {
  const [anns, bos] = [await ann.openPage(), await bo.openPage()];
  await pressJoin(anns, " ");
  assert.match(anns.text("problem"), /can't be blank/);
  await pressJoin(anns);
  await isNumber(anns, "1 of 1");
  assert.deepEqual([anns.text("problem"), anns.elements.get("question").value], ["", ""]);
  await pressJoin(bos);
  await isNumber(anns, "1 of 2");
  await isNumber(bos, "2 of 2");
  assert.equal(bos.document.title, "You're number 2 of 2");
  assert.equal(bos.text("detail"), "This is your first visit today.");
  assert.equal(bos.text("leave"), "Leave the queue");

  await anns.click("leave");
  await isNotInQueue(anns);
  await isNumber(bos, "1 of 1");
});

await inRoom("being called, skipped and helped", async ({ ann, bo, addKiosk, signUp }) => {
  const label = "Salle n° 12 <b>";
  const kiosk = await addKiosk(label);
  const [anns, bos] = [await ann.openPage(), await bo.openPage()];
  await ann.join();
  await bo.join();
  const call = await kiosk.pull();
  await isCalled(anns);
  assert.equal(anns.text("detail"), `Go to ${label}.`);
  await kiosk.skip(call);
  await isNumber(anns, "2 of 2");
  assert.match(anns.text("detail"), /You missed a call/);

  await kiosk.pull();
  await isCalled(bos);
  assert.equal(bos.text("leave"), "I've been helped");
  await bos.click("leave");
  await isNotInQueue(bos);
  await pressJoin(bos);
  await isNumber(bos, "2 of 2");
  assert.match(bos.text("detail"), /You've been helped today/);
  await (await signUp("cy")).join();
  await isNumber(bos, "3 of 3");
});

await inRoom("pings keep a quiet page connected, but silence takes its position down", async ({ ann }) => {
  await ann.join();
  const page = await ann.openPage();
  await isNumber(page, "1 of 1");
  for (let round = 0; round < 2; round++) {
    page.passTime(10_000);
    await becomes(() => [...page.timers].map(timer => timer.at - page.now), [15_000]);
    await isNumber(page, "1 of 1");
  }

  page.passTime(15_000);
  await isConnecting(page);
  page.passTime(3_000);
  await isNumber(page, "1 of 1");
});

await inRoom("a page keeps trying while the server is down, and finds its place again", async room => {
  const { ann, bo, whileServerIsDown } = room;
  await ann.join();
  await bo.join();
  const [anns, bos] = [await ann.openPage(), await bo.openPage()];
  await whileServerIsDown(async () => {
    await isConnecting(anns);
    await isConnecting(bos);
    anns.passTime(3_000);
    await becomes(() => [...anns.timers].some(timer => timer.at - anns.now <= 3_000), true);
  });

  for (const page of [anns, bos]) page.passTime(3_000);
  await isNumber(anns, "1 of 2");
  await isNumber(bos, "2 of 2");
  await anns.click("leave");
  await isNumber(bos, "1 of 1");
});

await inRoom("logging out ends the session, and keeps the place", async ({ ann }) => {
  await ann.join();
  const page = await ann.openPage();
  await page.click("log-out");
  await isLoggedOut(page);
  await assert.rejects(ann.get("/queue/me"), /401/);
  await pressLogIn(page, "ann");
  await isNumber(page, "1 of 1");
});

await inRoom("a session that ends elsewhere brings back the form", async ({ ann }) => {
  const page = await ann.openPage();
  await ann.post("/logout");
  await isConnecting(page);
  page.passTime(3_000);
  await isLoggedOut(page);
  await pressLogIn(page, "ann");
  await isNotInQueue(page);
});

// A browser's buttons act for whoever logged in last, so no tab may go on showing another's place,
// or a form by which a second student could log in.
await inRoom("two students share a laptop", async ({ bo }) => {
  await bo.join();
  const first = await openTab("/");
  const second = await openTab("/", first.browser);
  await pressLogIn(first, "bo");
  for (const page of [first, second]) await isNumber(page, "1 of 1");
  await second.click("log-out");
  for (const page of [first, second]) await isLoggedOut(page);
  await pressLogIn(second, "ann");
  for (const page of [first, second]) await isNotInQueue(page);
  await pressJoin(first);
  for (const page of [first, second]) await isNumber(page, "2 of 2");
});

await inRoom("a change of password says why it's refused, or keeps every tab's place", async ({ ann, bo }) => {
  await ann.join();
  const page = await ann.openPage();
  await pressChangePassword(page, "a wrong password");
  assert.equal(page.text("problem"), "That isn't your current password.");
  await pressChangePassword(page, password, "short");
  assert.match(page.text("problem"), /needs 8 characters/);
  assert.equal(page.text("notice"), "");

  const other = await openTab("/", page.browser);
  await isNumber(other, "1 of 1");
  await pressChangePassword(page);
  assert.deepEqual([page.text("problem"), page.text("notice")], ["", "Your password has been changed."]);
  assert.deepEqual(["old-password", "new-password"].map(id => page.elements.get(id).value), ["", ""]);

  // No time passes, so neither tab has waited for a retry.
  await bo.join();
  for (const tab of [page, other]) await isNumber(tab, "1 of 2");
});

// On a slow network the page tries its old token again.
await inRoom("the old token's refusal may come before or after the new token", async ({ ann, pull }) => {
  await ann.join();
  const page = await ann.openPage();
  const other = await openTab("/", page.browser);
  await isNumber(other, "1 of 1");
  for (const refusalIsLate of [false, true]) {
    const [releaseToken, releaseRefusal] = [page.hold("/password"), page.hold("/queue/me/events")];
    const changed = pressChangePassword(page, password, password);
    await isConnecting(page);
    page.passTime(3_000);
    if (!refusalIsLate) {
      releaseRefusal();
      await isLoggedOut(page);
    }

    releaseToken();
    await changed;
    releaseRefusal();
    for (const tab of [page, other]) await isNumber(tab, "1 of 1");
  }

  await pull();
  for (const tab of [page, other]) await isCalled(tab);
});

await inRoom("after a reset the page asks for a login, and the call is still open", async ({ prof, ann, pull }) => {
  await ann.join();
  await pull();
  const page = await ann.openPage();
  await prof.put("/accounts/ann/password", { password, new_password: "a second password" });
  await isConnecting(page);
  page.passTime(3_000);
  await isLoggedOut(page);
  await pressLogIn(page, "ann", "a second password");
  await isCalled(page);
});

await inRoom("a student who misses two calls is told so until they next join", async ({ prof, ann, addKiosk }) => {
  const kiosk = await addKiosk("Room 1");
  const page = await ann.openPage();
  await pressJoin(page);
  for (let round = 0; round < 2; round++) await kiosk.skip(await kiosk.pull());
  await says(page, "detail", "You missed two calls, so you lost your place.");

  // Opening hours that are already open doesn't clear it.
  const { closes_at } = await prof.post("/hours/open", { minutes: 1440 });
  await says(page, "hours", `The queue closes at ${dayAndTime(closes_at)}.`);
  assert.match(page.text("detail"), /^You missed two calls/);

  await pressJoin(page);
  await isNumber(page, "1 of 1");
  await page.click("leave");
  await isNotInQueue(page);
  assert.equal(page.text("detail"), "");
});

await inRoom("joining is offered only while the hours are open", async ({ prof, ann, bo }) => {
  const [anns, bos] = [await ann.openPage(), await bo.openPage()];
  await pressJoin(bos);
  await prof.post("/hours/close");
  await cannotJoin(anns);
  assert.equal(anns.text("hours"), "The queue is closed.");
  await says(bos, "hours", "The queue is closed. You keep your place.");

  await prof.post("/hours/end");
  await cannotJoin(bos);
  assert.equal(bos.text("detail"), "Office hours ended before you were seen.");
  assert.equal(bos.text("hours"), "The queue is closed. Office hours have ended.");

  await prof.post("/hours/open");
  for (const page of [anns, bos]) {
    await isNotInQueue(page);
    assert.deepEqual([page.text("detail"), page.text("hours")], ["", ""]);
  }
});

process.exit(0);
