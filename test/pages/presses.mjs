// Presses the pages' buttons again before they've had an answer.
import assert from "node:assert/strict";
import { inRoom, pressJoin, says } from "./room.mjs";

for (const edited of ["Why?", "Why, though?", " "]) {
  await inRoom(`a join that's tried again with "${edited}" keeps the call`, async ({ tara, ann, bo, names, pull }) => {
    const page = await ann.openPage();
    const resume = page.silenceStream();
    page.lose("reply");
    await pressJoin(page);
    const call = await pull();
    await bo.join();
    page.passTime(6_000);
    await pressJoin(page, edited);
    assert.deepEqual(await names(), [["ann"], ["bo"]]);
    assert.equal(page.text("problem"), "");

    resume();
    await says(page, "headline", "It's your turn");
    assert.equal(page.text("problem"), "");
    await tara.post(`/calls/${call.id}/hand_back`);
    const { position, standing, question } = await ann.get("/queue/me");
    assert.deepEqual([position, standing, question], [1, "first_timer", "Why?"]);
  });
}

await inRoom("a join that never arrived is made, and one that was shown is over", async ({ ann, bo, helpNext }) => {
  const [anns, bos] = [await ann.openPage(), await bo.openPage()];
  anns.lose("request");
  await pressJoin(anns);
  assert.equal(anns.text("problem"), "The server can't be reached. Try again.");
  await pressJoin(anns, "Why, though?");
  await says(anns, "headline", "You're number 1 of 1");
  assert.equal((await ann.get("/queue/me")).question, "Why, though?");

  bos.lose("reply");
  await pressJoin(bos);
  await says(bos, "headline", "You're number 2 of 2");
  await helpNext();
  await helpNext();
  await says(bos, "headline", "You're not in the queue");
  await pressJoin(bos);
  await says(bos, "headline", "You're number 1 of 1");
  assert.equal((await bo.get("/queue/me")).standing, "returning");
});

await inRoom("a join that was answered is over, though the page never showed it", async ({ ann, names, helpNext }) => {
  const page = await ann.openPage();
  page.silenceStream();
  await pressJoin(page);
  await helpNext();
  await pressJoin(page);
  assert.deepEqual(await names(), [[], ["ann"]]);
});

process.exit(0);
