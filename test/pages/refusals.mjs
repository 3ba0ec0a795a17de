// Checks how long a refusal stays on a page.
import assert from "node:assert/strict";
import { setTimeout as sleep } from "node:timers/promises";
import { pressChangePassword, pressJoin, pressPull, says } from "./actions.mjs";
import { inRoom } from "./room.mjs";
import { becomes } from "./server.mjs";

const changeWithWrongPassword = page => pressChangePassword(page, "a wrong one");

await inRoom("a refusal about the queue goes, and a wrong password stays", async ({ tara, ann, bo }) => {
  const [taras, anns, bos] = [await tara.openPage(), await ann.openPage(), await bo.openPage()];
  await taras.click("pull");
  assert.equal(taras.text("problem"), "Nobody is waiting.");
  await ann.join();
  await says(taras, "waiting-heading", "Waiting (1)");
  assert.equal(taras.text("problem"), "");

  const resume = bos.silenceStream();
  await tara.post("/hours/close");
  await pressJoin(bos);
  assert.equal(bos.text("problem"), "The queue is closed.");
  resume();
  await says(bos, "hours", "The queue is closed.");
  await tara.post("/hours/open");
  await says(bos, "hours", "");
  assert.deepEqual([bos.isShown("join"), bos.text("problem")], [true, ""]);

  await changeWithWrongPassword(anns);
  await pressJoin(bos);
  await says(anns, "headline", "You're number 1 of 2");
  assert.equal(anns.text("problem"), "That isn't your current password.");
});

await inRoom("leaving after being sent home is refused only until the page has heard", async ({ tara, ann }) => {
  await ann.join();
  const page = await ann.openPage();
  const resume = page.silenceStream();
  await tara.post("/hours/end");
  await page.click("leave");
  assert.equal(page.text("problem"), "That didn't work. Try again.");
  resume();
  await says(page, "headline", "You're not in the queue");
  assert.equal(page.text("problem"), "");
});

await inRoom("a refusal goes though its cause was too brief for the stream to mention", async ({ ann }) => {
  const page = await ann.openPage();
  page.refuse(409, "queue_closed").release();
  await pressJoin(page);
  assert.equal(page.text("problem"), "The queue is closed.");
  await says(page, "problem", "");
});

await inRoom("pings that were held up don't take away a refusal that's true", async ({ tara, ann }) => {
  const page = await ann.openPage();
  const resume = page.silenceStream();
  await sleep(1_200);
  await tara.post("/hours/close");
  await pressJoin(page);
  resume();
  await says(page, "hours", "The queue is closed.");
  await sleep(100);
  assert.equal(page.text("problem"), "The queue is closed.");
});

// Takes the queue through every state that a page can show, and calls `check` once it's shown.
async function tour({ tara, ann, bo, pull }, page, who, check) {
  const setHours = how => () => tara.post(`/hours/${how}`);
  const handBack = async () => tara.post(`/calls/${(await tara.get("/queue")).calls[0].id}/hand_back`);
  const steps = [
    [setHours("close"), "You're not in the queue|The queue is closed.", "0|0|closed"],
    [setHours("open"), "You're not in the queue|", "0|0|open"],
    [ann.join, "You're number 1 of 1|", "1|0|open"],
    [bo.join, "You're number 1 of 2|", "2|0|open"],
    [pull, "It's your turn|", "1|1|open"],
    [setHours("end"), "It's your turn|The queue is closed. Office hours have ended.", "0|1|ended"],
    [handBack, "You're not in the queue|The queue is closed. Office hours have ended.", "0|0|ended"],
    [setHours("open"), "You're not in the queue|", "0|0|open"],
  ];
  const look = () => who === "ann" ? `${page.text("headline")}|${page.text("hours")}` :
    [page.rows("waiting").length, page.rows("calls").length, page.text("hours").match(/open|closed|ended/)[0]].join("|");
  for (const [step, onAnns, onTaras] of steps) {
    await step();
    await becomes(look, who === "ann" ? onAnns : onTaras);
    await check();
  }
}

// What each page may be told, and what on the same page would contradict it.
const isNumbered = page => page.text("headline").startsWith("You're number");
const isAway = page => page.text("headline") === "You're not in the queue";
const never = () => false;
const refusals = [
  ["tara", 409, "queue_empty", page => page.rows("waiting").length > 0],
  ["tara", 404, "not_found", never],
  ["tara", 400, "bad_request", never],
  ["tara", 403, "forbidden", never],
  ["ann", 409, "queue_closed", page => !page.text("hours").includes("closed")],
  ["ann", 409, "already_waiting", page => !isNumbered(page)],
  ["ann", 409, "queue_full", page => !isAway(page) || page.text("hours").includes("ended")],
  ["ann", 404, "not_found", isAway],
  ["ann", 400, "bad_request", never],
  ["ann", 403, "bad_password", never],
];

// Wherever in the tour a refusal comes, it stays until the page contradicts it, and no longer. A
// `late` one is overtaken by the stream's next event.
const wrong = new Set();
for (const [who, status, error, isContradicted] of refusals) {
  await inRoom(`${who} is told ${error}`, async room => {
    const page = await room[who].openPage();
    const press = () => who === "ann" ? changeWithWrongPassword(page) : pressPull(page);
    for (const late of [false, true]) {
      for (let refusedAt = 0; refusedAt < (isContradicted === never ? 1 : 7); refusedAt++) {
        let step = 0, pressed, reply, mayGo, mustGo = false;
        await tour(room, page, who, async () => {
          if (step === refusedAt) {
            // The server never gave this refusal, so the page may find that out at any ping.
            mayGo = isContradicted(page);
            reply = page.refuse(status, error);
            pressed = press();
          }
          if (step > refusedAt && isContradicted(page)) mustGo = true;
          if (step === refusedAt + late) {
            reply.release();
            await pressed;
          }
          const isWrong = page.text("problem") ? mustGo : !mustGo && !(mayGo && step > refusedAt);
          if (step++ >= refusedAt + late && isWrong) wrong.add(`${who}: ${error}`);
        });
      }
    }
  });
}

assert.deepEqual([...wrong], []);
process.exit(0);
