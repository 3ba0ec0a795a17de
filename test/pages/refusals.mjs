// Checks how long a refusal stays on a page.
import assert from "node:assert/strict";
import { inRoom, pressJoin, says } from "./room.mjs";

const changeWithWrongPassword = page =>
  page.submit("change-password", "Change password", { "old-password": "a wrong one", "new-password": "a second password" });

await inRoom("a refusal about the queue goes, and a wrong password stays", async ({ tara, ann, bo }) => {
  const [taras, anns, bos] = [await tara.openPage(), await ann.openPage(), await bo.openPage()];
  await taras.click("pull");
  assert.equal(taras.text("problem"), "Nobody is waiting.");
  await ann.join();
  await says(taras, "waiting-heading", "Waiting (1)");
  assert.equal(taras.text("problem"), "");

  const resume = bos.silenceStream();
  await tara.post("/hours/close");
  await pressJoin(bos);
  assert.equal(bos.text("problem"), "The queue is closed.");
  resume();
  await says(bos, "hours", "The queue is closed.");
  await tara.post("/hours/open");
  await says(bos, "hours", "");
  assert.deepEqual([bos.isShown("join"), bos.text("problem")], [true, ""]);

  await changeWithWrongPassword(anns);
  await pressJoin(bos);
  await says(anns, "headline", "You're number 1 of 2");
  assert.equal(anns.text("problem"), "That isn't your current password.");
});

process.exit(0);
