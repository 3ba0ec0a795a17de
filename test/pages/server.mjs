// Runs the built server for a page's test. PROGRAM is its path, and URL is its address.
import assert from "node:assert/strict";
import { spawn } from "node:child_process";
import { once } from "node:events";
import { setTimeout as sleep } from "node:timers/promises";
import { isDeepStrictEqual } from "node:util";

export const site = process.env.URL;
export const password = "a long password";
let server;
process.on("exit", () => server?.kill("SIGKILL"));
setTimeout(() => assert.fail("the test has hung"), 120_000);

export async function startServer(data) {
  const env = { ...process.env, DATA: data, INSTRUCTOR_NAME: "prof", INSTRUCTOR_PASSWORD: password };
  server = spawn(process.env.PROGRAM, { env, stdio: ["ignore", "pipe", "ignore"] });
  await once(server.stdout, "data");
}

export async function killServer() {
  server.kill("SIGKILL");
  await once(server, "exit");
}

export async function send(method, path, token, body) {
  const headers = { "content-type": "application/json", ...token && { authorization: `Bearer ${token}` } };
  const response = await fetch(new URL(path, site), { method, headers, body: JSON.stringify(body) });
  assert(response.ok, `${path} got ${response.status}`);
  return response.status === 204 ? null : response.json();
}

export const post = (path, token, body) => send("POST", path, token, body);

export async function becomes(look, expected) {
  for (let tries = 0; tries < 1000 && !isDeepStrictEqual(look(), expected); tries++) await sleep(10);
  assert.deepEqual(look(), expected);
}
