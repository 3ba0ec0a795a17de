// Presses the pages' buttons again before they've had an answer.
import assert from "node:assert/strict";
import { isDeepStrictEqual } from "node:util";
import { pressChangePassword, pressJoin, pressLogIn, pressOpen, pressPull, pressSignUp, says } from "./actions.mjs";
import { inRoom, openTab } from "./room.mjs";
import { becomes, password, post } from "./server.mjs";

for (const edited of ["Why?", "Why, though?", " "]) {
  await inRoom(`a join that's tried again with "${edited}" keeps the call`, async ({ tara, ann, bo, names, pull }) => {
    const page = await ann.openPage();
    const resume = page.silenceStream();
    page.lose("reply");
    await pressJoin(page);
    const call = await pull();
    await bo.join();
    page.passTime(6_000);
    await pressJoin(page, edited);
    assert.deepEqual(await names(), [["ann"], ["bo"]]);
    assert.equal(page.text("problem"), "");

    resume();
    await says(page, "headline", "It's your turn");
    assert.equal(page.text("problem"), "");
    await tara.post(`/calls/${call.id}/hand_back`);
    const { position, standing, question } = await ann.get("/queue/me");
    assert.deepEqual([position, standing, question], [1, "first_timer", "Why?"]);
  });
}

await inRoom("a join that never arrived is made, and one that was shown is over", async ({ ann, bo, helpNext }) => {
  const [anns, bos] = [await ann.openPage(), await bo.openPage()];
  anns.lose("request");
  await pressJoin(anns);
  assert.equal(anns.text("problem"), "The server can't be reached. Try again.");
  await pressJoin(anns, "Why, though?");
  await says(anns, "headline", "You're number 1 of 1");
  assert.equal((await ann.get("/queue/me")).question, "Why, though?");

  bos.lose("reply");
  await pressJoin(bos);
  await says(bos, "headline", "You're number 2 of 2");
  assert.equal(bos.text("problem"), "");
  await helpNext();
  await helpNext();
  await says(bos, "headline", "You're not in the queue");
  await pressJoin(bos);
  await says(bos, "headline", "You're number 1 of 1");
  assert.equal((await bo.get("/queue/me")).standing, "returning");
});

await inRoom("a join that was answered is over, though the page never showed it", async ({ ann, names, helpNext }) => {
  const page = await ann.openPage();
  page.silenceStream();
  await pressJoin(page);
  await helpNext();
  await pressJoin(page);
  assert.deepEqual(await names(), [[], ["ann"]]);
});

await inRoom("a leave that was shown is over", async ({ ann, names }) => {
  const page = await ann.openPage();
  for (const isLost of [true, false]) {
    await ann.join();
    await says(page, "headline", "You're number 1 of 1");
    if (isLost) page.lose("reply");
    await page.click("leave");
    assert.deepEqual(await names(), [[], []]);
    await says(page, "headline", "You're not in the queue");
    assert.equal(page.text("problem"), "");
  }
});

await inRoom("a pull is over once the page has shown its call end", async ({ tara, ann, bo, names }) => {
  await ann.join();
  await bo.join();
  const page = await tara.openPage();
  page.lose("reply");
  await pressPull(page);
  await says(page, "calls-heading", "Open calls (1)");
  page.lose("reply");
  await pressPull(page);
  assert.deepEqual(await names(), [["ann"], ["bo"]]);
  await ann.leave();
  await says(page, "calls-heading", "Open calls (0)");
  await pressPull(page);
  assert.deepEqual(await names(), [["bo"], []]);
});

await inRoom("a change of hours is over once it's shown, or another is asked for", async ({ tara }) => {
  const page = await tara.openPage();
  page.lose("reply");
  await page.click("close");
  await says(page, "hours", "The queue is closed. Those waiting can still be pulled.");
  await tara.post("/hours/open");
  await says(page, "hours", "The queue is open.");

  page.silenceStream();
  const openFor = minutes => () => pressOpen(page, minutes);
  const close = () => page.click("close");
  for (const [press, expected] of [[close, "closed"], [openFor("5"), "timed"], [openFor(""), "open"], [close, "closed"]]) {
    page.lose("reply");
    await press();
    const { hours, closes_at } = await tara.get("/queue");
    assert.equal(closes_at ? "timed" : hours, expected);
  }
});

await inRoom("a double click shows only that it worked", async ({ ann }) => {
  const page = await ann.openPage();
  const doubleClick = press => Promise.all([press(page), press(page)]);
  await doubleClick(pressJoin);
  await says(page, "headline", "You're number 1 of 1");
  await doubleClick(pressChangePassword);
  assert.equal(page.text("notice"), "Your password has been changed.");
  await says(page, "headline", "You're number 1 of 1");
  await doubleClick(() => page.click("leave"));
  await says(page, "headline", "You're not in the queue");
  assert.deepEqual(page.problems, []);

  await post("/login", null, { name: "ann", password: "a second password" });
  await assert.rejects(post("/login", null, { name: "ann", password }), /401/);
});

await inRoom("a change of password that seems lost can be tried again", async ({ ann }) => {
  const page = await ann.openPage();
  const { isHeld, release } = page.delay("request");
  const first = pressChangePassword(page);
  await isHeld;
  page.passTime(15_000);
  await pressChangePassword(page);
  release();
  await first;
  await says(page, "headline", "You're not in the queue");
  assert.deepEqual([page.problems, page.text("notice")], [[], "Your password has been changed."]);
});

// Every button that changes the queue. `meanwhile` is what makes doing it a second time show.
const annWaits = ({ ann }) => ann.join();
const annIsCalled = async ({ ann, pull }) => { await ann.join(); await pull(); };
const reopen = ({ tara }) => tara.post("/hours/open");
const inCall = label => ({ who: "tara", before: annIsCalled, press: page => page.clickInRow("calls", 0, label) });
const buttons = {
  "Join the queue": { who: "ann", press: pressJoin, meanwhile: ({ pull }) => pull() },
  "Leave the queue": { who: "ann", before: annWaits, press: page => page.click("leave"), meanwhile: annIsCalled },
  "I've been helped": { who: "ann", before: annIsCalled, press: page => page.click("leave"), meanwhile: annWaits },
  "Pull the next student": {
    who: "tara",
    before: async ({ ann, bo }) => { await ann.join(); await bo.join(); },
    press: pressPull,
  },
  "Finish": inCall("Finish"),
  "Skip": inCall("Skip"),
  "Hand back": inCall("Hand back"),
  "Open": {
    who: "tara",
    before: ({ tara }) => tara.post("/hours/close"),
    press: page => pressOpen(page, "30"),
    meanwhile: ({ tara }) => tara.post("/hours/close"),
  },
  "Close the queue": { who: "tara", press: page => page.click("close"), meanwhile: reopen },
  "End office hours": {
    who: "tara",
    press: async page => { await page.click("end"); await page.click("confirm-end"); },
    meanwhile: async room => { await reopen(room); await annWaits(room); },
  },
};

// What may become of a press, and then of the one that repeats it.
const networks = {
  async "its request is lost"(page, press, meanwhile) {
    page.lose("request");
    await press();
    await press();
    await meanwhile();
  },
  async "two replies are lost"(page, press, meanwhile) {
    page.lose("reply");
    await press();
    await meanwhile();
    page.lose("reply");
    await press();
    await press();
  },
  async "its request is overtaken"(page, press, meanwhile) {
    const { isHeld, release } = page.delay("request");
    const first = press();
    await isHeld;
    await press();
    await meanwhile();
    release();
    await first;
  },
  async "its reply is overtaken"(page, press, meanwhile) {
    const { isHeld, release } = page.delay("reply");
    const first = press();
    await isHeld;
    await meanwhile();
    await press();
    release();
    await first;
  },
};

async function onePress(page, press, meanwhile) {
  await press();
  await meanwhile();
}

// Returns all that comes of pressing the button on this network, while the page's stream is silent.
const outcomeOf = (label, title, network) => inRoom(`${label}, when ${title}`, async room => {
  const { who, before, press, meanwhile } = buttons[label];
  await before?.(room);
  const page = await room[who].openPage();
  page.silenceStream();
  await network(page, () => press(page), () => meanwhile?.(room));
  const places = await Promise.all([room.ann, room.bo].map(student => student.get("/queue/me")));
  return { places, problem: page.text("problem"), notice: page.text("notice") };
});

// However often a button is pressed before its answer, the outcome is that of one press.
const differing = [];
for (const label in buttons) {
  const expected = await outcomeOf(label, "nothing goes wrong", onePress);
  assert.equal(expected.problem, "");
  for (const [title, network] of Object.entries(networks)) {
    if (!isDeepStrictEqual(await outcomeOf(label, title, network), expected)) differing.push(`${label}, when ${title}`);
  }
}

// The other buttons start or end a session, which the server can't do again for a repeat.
const loggedOut = path => () => openTab(path);
const accountButtons = {
  "Sign up": [loggedOut("/"), page => pressSignUp(page, "cy"), "join"],
  "Log in": [loggedOut("/"), page => pressLogIn(page, "ann"), "join"],
  "Log in as staff": [loggedOut("/staff"), page => pressLogIn(page, "tara"), "board"],
  "Change password": [({ ann }) => ann.openPage(), pressChangePassword, "join"],
  "Log out": [({ ann }) => ann.openPage(), page => page.click("log-out"), "account"],
  "Log out as staff": [({ tara }) => tara.openPage(), page => page.click("log-out"), "account"],
};

// So each is done once, with no failure, however far the first press has got by the second.
for (const [label, [open, press, shownAfterward]] of Object.entries(accountButtons)) {
  for (const part of ["request", "reply"]) {
    await inRoom(`${label}, with its ${part} on its way`, async room => {
      const page = await open(room);
      const resume = page.silenceStream();
      const { isHeld, release } = page.delay(part);
      const first = press(page);
      await isHeld;
      page.passTime(6_000);
      await press(page);
      resume();
      release();
      await first;
      await becomes(() => page.isShown(shownAfterward), true);
      if (page.problems.length > 0 || page.writes !== 1) differing.push(`${label}, with its ${part} on its way`);
    });
  }
}

assert.deepEqual(differing, []);
process.exit(0);
