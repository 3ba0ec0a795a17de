// Gives each case a fresh server, where Tara is a TA, and Ann and Bo are students.
import { becomes, killServer, password, post, send, site, startServer } from "./server.mjs";
import { Tab } from "./tab.mjs";

export const says = (tab, id, text) => becomes(() => tab.text(id), text);
export const pressJoin = (tab, question = "Why?") => tab.submit("join", "Join the queue", { question });

// Someone who can act by the API, or open their page.
async function person(name, path) {
  const { token } = await post("/signup", null, { name, password });
  return {
    post: (route, body) => post(route, token, body),
    get: route => send("GET", route, token),
    join: () => post("/queue", token, { question: "Why?" }),
    leave: () => send("DELETE", "/queue/me", token),
    async openPage() {
      const tab = await Tab.open(new URL(path, site), { stored: { token }, tabs: [] });
      await becomes(() => path === "/" ? tab.text("headline") !== "Connecting…" : tab.isShown("board"), true);
      return tab;
    },
  };
}

let rooms = 0;

export async function inRoom(title, scene) {
  await startServer(`room${++rooms}`);
  const [{ token }, tara, ann, bo] = await Promise.all([
    post("/login", null, { name: "prof", password }),
    person("tara", "/staff"),
    person("ann", "/"),
    person("bo", "/"),
  ]);
  await send("PUT", "/tas/tara", token);

  // The names of those who are called, and of those who are waiting.
  async function names() {
    const { calls, waiting } = await tara.get("/queue");
    return [calls, waiting].map(list => list.map(it => it.student));
  }

  const pull = () => tara.post("/calls");
  const helpNext = async () => tara.post(`/calls/${(await pull()).id}/finish`);
  const room = { tara, ann, bo, names, pull, helpNext };
  const result = await scene(room).catch(cause => { throw new Error(title, { cause }); });
  await killServer();
  return result;
}
