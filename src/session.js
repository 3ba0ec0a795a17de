// How a page logs in and out, sends requests, shows times and keeps its stream open. The page's own
// script declares `streamPath`, `problems`, `contradicts`, `show` and `showConnection`, and then
// calls `follow`. Its HTML has #problem, #notice and #log-out.
const element = id => document.getElementById(id);

// The server pings every second, so this much silence means that the connection is dead.
const longestSilenceMs = 15000;

// In the browser's time zone, and with the day unless that's today.
function timeOfDay(moment) {
  const time = new Date(moment);
  const weekday = time.toDateString() === new Date().toDateString() ? undefined : "long";
  return time.toLocaleTimeString([], { weekday, hour: "numeric", minute: "2-digit" });
}

function signedIn() {
  return localStorage.token ? { authorization: `Bearer ${localStorage.token}` } : {};
}

// Returns the `reply`, or else a failure's `text`. A failure with no `refusal` may have worked.
async function request(method, path, body, key) {
  try {
    const headers = { "content-type": "application/json", ...signedIn(), ...key && { "idempotency-key": key } };
    const response = await fetch(path, { method, headers, body: JSON.stringify(body) });
    const reply = response.status === 204 ? {} : await response.json();

    // These two say that an earlier request with this key was carried out.
    if (response.ok || reply.error === "key_reused" || reply.error === "already_done") return { reply };
    const text = problems[`${response.status} ${reply.error}`] ??
      problems[reply.error] ?? problems[response.status] ?? "That didn't work. Try again.";
    return { text, refusal: response.status < 500 ? reply.error : undefined };
  } catch {
    return { text: "The server can't be reached. Try again." };
  }
}

// The failure that's on the page, and the stream's latest event.
let problem = null;
let latest;

function showProblem(failure) {
  problem = failure;
  element("problem").textContent = failure?.text ?? "";
}

// Only an event that came after the press counts against a refusal, since the page may be behind.
function isOutdated({ press, refusal, latestAtPress }) {
  if (press.hasWorked) return true;
  return refusal ? latest !== latestAtPress && contradicts[refusal]?.(latest) : press.wasShown;
}

function dropOutdatedProblem() {
  if (problem && isOutdated(problem)) showProblem(null);
}

// Returns the reply's JSON the first time that this press works, and otherwise null. Shows what
// went wrong, unless the page already knows better.
async function send(method, path, body, press = {}) {
  showProblem(null);
  element("notice").textContent = "";
  const latestAtPress = latest;
  const { reply, text, refusal } = await request(method, path, body, press.key);
  if (!reply || press.hasWorked) {
    const failure = { press, text, refusal, latestAtPress };
    if (!isOutdated(failure)) showProblem(failure);
    return null;
  }

  press.hasWorked = true;
  dropOutdatedProblem();
  return reply;
}

// The latest press on each subject, such as "join".
const presses = new Map();

// Sends a change to the queue. Until it works, or the stream brings an event that `isShownBy`
// accepts, another press on this subject is the same one, and the server knows it by its key. A
// refusal doesn't end it, since an earlier request may still be on its way.
function sendOnce(subject, isShownBy, method, path, body) {
  // Each account has its own keys, so they needn't be secret. crypto.randomUUID would need HTTPS.
  if (!presses.has(subject) || presses.get(subject).hasWorked) {
    presses.set(subject, { key: `${Date.now()}-${Math.random().toString(36).slice(2)}`, isShownBy });
  }
  return send(method, path, body, presses.get(subject));
}

// A key is no use to a press that starts or ends a session, since the server doesn't keep a token
// to send again. So a repeat is ignored until the first has its answer, or seems lost.
function oneAtATime(action) {
  let press;
  return async (...args) => {
    if (press && performance.now() - press.at < longestSilenceMs) return;
    press ??= {};
    press.at = performance.now();
    await action(press, ...args);
    press = undefined;
  };
}

function hear(event, eventId) {
  latest = event;
  show(event, eventId);
  for (const [subject, press] of presses) {
    press.wasShown = press.isShownBy(event);
    if (press.wasShown) presses.delete(subject);
  }
  dropOutdatedProblem();
}

// A stream doesn't mention a change that's soon undone, so the event that would end a refusal may
// never come. If a quiet page still disagrees with one, this asks which of them is right.
async function hearPing() {
  const doubted = problem;
  if (!contradicts[doubted?.refusal]?.(latest)) return;
  const { reply } = await request("GET", streamPath.replace("/events", ""));
  if (reply && problem === doubted && contradicts[doubted.refusal](reply)) showProblem(null);
}

// By the second click of a double click, another button may be under the pointer.
function onPress(button, action) {
  button.onclick = event => event.detail > 1 ? undefined : action();
  return button;
}

// EventSource can't send a bearer token, so this reads the stream itself, until it ends. Returns
// the response's status if it's refused.
async function readStream() {
  const connection = new AbortController();
  const giveUpLater = () => setTimeout(() => connection.abort(), longestSilenceMs);
  let timer = giveUpLater();
  const token = localStorage.token;
  const response = await fetch(streamPath, { headers: signedIn(), signal: connection.signal });

  // A change of password may have brought a new token meanwhile, and that one is good.
  if (response.status === 401 && localStorage.token === token) localStorage.removeItem("token");
  if (!response.ok) return response.status;

  const reader = response.body.pipeThrough(new TextDecoderStream()).getReader();
  let unfinished = "", eventId;
  for (let chunk = await reader.read(); !chunk.done; chunk = await reader.read()) {
    clearTimeout(timer);
    timer = giveUpLater();
    const lines = (unfinished + chunk.value).split("\n");
    unfinished = lines.pop();
    for (const line of lines) {
      if (line.startsWith(":")) hearPing();
      if (line.startsWith("id:")) eventId = line.slice("id:".length).trim();
      if (line.startsWith("data:")) hear(JSON.parse(line.slice("data:".length)), eventId);
    }
  }
}

let attempts = 0;
let retry;

// Keeps a stream open. Each call takes over from any earlier one.
async function follow(status = "connecting") {
  const attempt = ++attempts;
  clearTimeout(retry);
  showConnection(status);
  const refusal = localStorage.token && await readStream().catch(console.warn);
  if (attempt !== attempts) return;
  if (!localStorage.token) return showConnection("logged_out");

  // Someone who is forbidden may yet be made a TA, but that's rare.
  const [next, delay] = refusal === 403 ? ["forbidden", 30000] : ["lost", 1000 + Math.random() * 2000];
  showConnection(next);
  retry = setTimeout(() => follow(next), delay);
}

const enter = oneAtATime(async (press, path, login) => {
  const member = await send("POST", path, login, press);
  if (!member) return;
  localStorage.token = member.token;
  location.reload();
});

element("log-out").onclick = oneAtATime(async press => {
  await send("POST", "/logout", undefined, press);
  localStorage.removeItem("token");
  location.reload();
});

// A browser's tabs share one token, so when another logs in or out, this one mustn't go on showing
// a place that its buttons no longer act on.
addEventListener("storage", () => location.reload());
