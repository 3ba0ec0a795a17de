// How a page logs in and out, sends requests, shows times and keeps its stream open. The page's own
// script declares `streamPath`, `problems`, `show` and `showConnection`, and then calls `follow`.
// Its HTML has #problem, #notice and #log-out.
const element = id => document.getElementById(id);

// The server pings every second, so this much silence means that the connection is dead.
const longestSilenceMs = 15000;

// In the browser's time zone, and with the day unless that's today.
function timeOfDay(moment) {
  const time = new Date(moment);
  const weekday = time.toDateString() === new Date().toDateString() ? undefined : "long";
  return time.toLocaleTimeString([], { weekday, hour: "numeric", minute: "2-digit" });
}

function signedIn() {
  return localStorage.token ? { authorization: `Bearer ${localStorage.token}` } : {};
}

// Returns the reply's JSON, or else shows what went wrong and returns null.
async function send(method, path, body) {
  element("problem").textContent = element("notice").textContent = "";
  try {
    const headers = { "content-type": "application/json", ...signedIn() };
    const response = await fetch(path, { method, headers, body: JSON.stringify(body) });
    const reply = response.status === 204 ? {} : await response.json();
    if (response.ok) return reply;
    element("problem").textContent = problems[`${response.status} ${reply.error}`] ??
      problems[reply.error] ?? problems[response.status] ?? "That didn't work. Try again.";
  } catch {
    element("problem").textContent = "The server can't be reached. Try again.";
  }
  return null;
}

// EventSource can't send a bearer token, so this reads the stream itself, until it ends. Returns
// the response's status if it's refused.
async function readStream() {
  const connection = new AbortController();
  const giveUpLater = () => setTimeout(() => connection.abort(), longestSilenceMs);
  let timer = giveUpLater();
  const token = localStorage.token;
  const response = await fetch(streamPath, { headers: signedIn(), signal: connection.signal });

  // A change of password may have brought a new token meanwhile, and that one is good.
  if (response.status === 401 && localStorage.token === token) localStorage.removeItem("token");
  if (!response.ok) return response.status;

  const reader = response.body.pipeThrough(new TextDecoderStream()).getReader();
  let unfinished = "", eventId;
  for (let chunk = await reader.read(); !chunk.done; chunk = await reader.read()) {
    clearTimeout(timer);
    timer = giveUpLater();
    const lines = (unfinished + chunk.value).split("\n");
    unfinished = lines.pop();
    for (const line of lines) {
      if (line.startsWith("id:")) eventId = line.slice("id:".length).trim();
      if (line.startsWith("data:")) show(JSON.parse(line.slice("data:".length)), eventId);
    }
  }
}

let attempts = 0;
let retry;

// Keeps a stream open. Each call takes over from any earlier one.
async function follow(status = "connecting") {
  const attempt = ++attempts;
  clearTimeout(retry);
  showConnection(status);
  const refusal = localStorage.token && await readStream().catch(console.warn);
  if (attempt !== attempts) return;
  if (!localStorage.token) return showConnection("logged_out");

  // Someone who is forbidden may yet be made a TA, but that's rare.
  const [next, delay] = refusal === 403 ? ["forbidden", 30000] : ["lost", 1000 + Math.random() * 2000];
  showConnection(next);
  retry = setTimeout(() => follow(next), delay);
}

async function enter(path, login) {
  const member = await send("POST", path, login);
  if (!member) return;
  localStorage.token = member.token;
  location.reload();
}

element("log-out").onclick = async () => {
  await send("POST", "/logout");
  localStorage.removeItem("token");
  location.reload();
};

// A browser's tabs share one token, so when another logs in or out, this one mustn't go on showing
// a place that its buttons no longer act on.
addEventListener("storage", () => location.reload());
