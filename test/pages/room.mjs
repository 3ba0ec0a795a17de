// Gives each case a fresh server, where Prof is the instructor, Tara is a TA, and Ann and Bo are
// students.
import { becomes, killServer, password, post, send, site, startServer } from "./server.mjs";
import { Tab } from "./tab.mjs";

// Opens a browser of its own, where nobody is logged in, unless it's given one.
export const openTab = (path, browser) => Tab.open(new URL(path, site), browser);

// Someone who can act by the API, or open their page.
function person({ token }, path) {
  return {
    get: route => send("GET", route, token),
    post: (route, body) => post(route, token, body),
    put: (route, body) => send("PUT", route, token, body),
    delete: route => send("DELETE", route, token),
    join: (question = "Why?") => post("/queue", token, { question }),
    leave: () => send("DELETE", "/queue/me", token),
    async openPage() {
      const tab = await openTab(path, { stored: { token }, tabs: [] });
      await becomes(() => path === "/" ? tab.text("headline") !== "Connecting…" : tab.isShown("board"), true);
      return tab;
    },
  };
}

const signUp = async (name, path = "/") => person(await post("/signup", null, { name, password }), path);

let rooms = 0;

export async function inRoom(title, scene) {
  const data = `room${++rooms}`;
  await startServer(data);
  const [prof, tara, ann, bo] = await Promise.all([
    post("/login", null, { name: "prof", password }).then(member => person(member, "/staff")),
    signUp("tara", "/staff"),
    signUp("ann"),
    signUp("bo"),
  ]);
  await prof.put("/tas/tara");

  // The names of those who are called, and of those who are waiting.
  async function names() {
    const { calls, waiting } = await tara.get("/queue");
    return [calls, waiting].map(list => list.map(it => it.student));
  }

  async function addKiosk(label) {
    const { key } = await prof.post("/kiosks", { label, password });
    return { pull: () => post("/calls", key), skip: call => post(`/calls/${call.id}/skip`, key) };
  }

  async function whileServerIsDown(action) {
    await killServer();
    await action();
    await startServer(data);
  }

  const pull = () => tara.post("/calls");
  const helpNext = async () => tara.post(`/calls/${(await pull()).id}/finish`);
  const room = { prof, tara, ann, bo, signUp, addKiosk, names, pull, helpNext, whileServerIsDown };
  const result = await scene(room).catch(cause => { throw new Error(title, { cause }); });
  await killServer();
  return result;
}
