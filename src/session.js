// How a page logs in and out, sends requests, shows times and keeps its stream open. The page's own
// script declares `streamPath`, `problems`, `contradicts`, `show` and `showConnection`, and then
// calls `follow`. Its HTML has #problem, #notice and #log-out.
const element = id => document.getElementById(id);

// The server pings every second, so this much silence means that the connection is dead.
const longestSilenceMs = 15000;

// In the browser's time zone, and with the day unless that's today.
function timeOfDay(moment) {
  const time = new Date(moment);
  const weekday = time.toDateString() === new Date().toDateString() ? undefined : "long";
  return time.toLocaleTimeString([], { weekday, hour: "numeric", minute: "2-digit" });
}

function signedIn() {
  return localStorage.token ? { authorization: `Bearer ${localStorage.token}` } : {};
}

// Returns the `reply`, or else a failure's `text`. If the server refused, `refusal` is its error's
// code. A failure with no `refusal` may have worked.
async function request(method, path, body, key) {
  try {
    const headers = { "content-type": "application/json", ...signedIn(), ...key && { "idempotency-key": key } };
    const response = await fetch(path, { method, headers, body: JSON.stringify(body) });
    const reply = response.status === 204 ? {} : await response.json();

    // These two say that an earlier request with this key was carried out.
    if (response.ok || reply.error === "key_reused" || reply.error === "already_done") return { reply };
    const text = problems[`${response.status} ${reply.error}`] ??
      problems[reply.error] ?? problems[response.status] ?? "That didn't work. Try again.";
    return { text, refusal: response.status < 500 ? reply.error : undefined };
  } catch {
    return { text: "The server can't be reached. Try again." };
  }
}

// The stream's latest event.
let latestEvent;

// One thing that someone asked for, however often they pressed its button before it was answered.
class Press {
  // When its latest request was sent, by `performance.now`.
  sentAt;
  // Whether a reply has said that it worked.
  hasWorked = false;
  // Whether the stream has shown its outcome.
  wasShown = false;
  // Each id that `change.idsIn` has found in the stream since the press began.
  shownIds = new Set();

  // Only a press that changes the queue has a `change`, which `sendOnce` describes, and a `key`.
  constructor(change) {
    this.change = change;

    // Each account has its own keys, so they needn't be secret. crypto.randomUUID would need HTTPS.
    this.key = change && `${Date.now()}-${Math.random().toString(36).slice(2)}`;
  }

  // A refusal isn't an answer, since an earlier request may still be on its way.
  get isAnswered() { return this.hasWorked || this.wasShown; }

  get seemsLost() { return performance.now() - this.sentAt >= longestSilenceMs; }

  // The ids that have come and gone on the page since the press began.
  get endedIds() {
    return [...this.shownIds].filter(id => !this.change.idsIn(latestEvent).includes(id));
  }

  isRepeatedBy(change) { return !this.isAnswered && change.choice === this.change.choice; }

  hear(event) {
    if (this.change.isShownBy?.(event)) this.wasShown = true;
    for (const id of this.change.idsIn?.(event) ?? []) this.shownIds.add(id);
  }

  // Returns the reply's JSON the first time that this press works, and otherwise null. Shows what
  // went wrong, unless the page already knows better.
  async send(method, path, body) {
    showProblem(null);
    element("notice").textContent = "";
    this.sentAt = performance.now();
    const eventWhenSent = latestEvent;
    const { reply, text, refusal } = await request(method, path, body, this.key);
    if (this.hasWorked) return null;
    if (!reply) {
      const failure = { press: this, text, refusal, eventWhenSent };
      if (!isOutdated(failure)) showProblem(failure);
      return null;
    }

    this.hasWorked = true;
    dropOutdatedProblem();
    return reply;
  }
}

// The latest press on each subject.
const presses = new Map();

// Sends a change to the queue. Until that's answered, asking for it again is the same press, and the
// server knows it by its key. Besides its `method`, `path` and any `body`, a change has:
// - `subject`: what it's about, such as "join". It can repeat only the latest press on that subject.
// - `choice`, if the subject has several: a different one is a new press.
// - `isShownBy(event)`: whether an event shows its outcome.
// - Or else `idsIn(event)`, if it makes something that's known only by the `id` in its reply: the ids
//   of all such things in an event.
async function sendOnce(change) {
  if (!presses.get(change.subject)?.isRepeatedBy(change)) presses.set(change.subject, new Press(change));
  const press = presses.get(change.subject);
  const alreadyEnded = press.endedIds;
  const reply = await press.send(change.method, change.path, change.body);

  // If what it made had come and gone before the button was pressed again, that was a new press.
  return alreadyEnded.includes(reply?.id) ? sendOnce(change) : reply;
}

// A key is no use to a press that starts or ends a session, since the server doesn't keep a token
// to send again. So a repeat is ignored until the first has its reply, or seems lost.
function oneAtATime(action) {
  let press;
  return async (...args) => {
    if (press && !press.seemsLost) return;
    press ??= new Press();
    await action(press, ...args);
    press = undefined;
  };
}

// The failure that's on the page: its `press`, its `text`, any `refusal`, and the stream's latest
// event when it was sent, as `eventWhenSent`.
let problem = null;

function showProblem(failure) {
  problem = failure;
  element("problem").textContent = failure?.text ?? "";
}

// "Try again" is outdated once its press is answered. A refusal is outdated once its press works or
// an event shows otherwise. That has to be a newer event, since the page may have been behind.
function isOutdated({ press, refusal, eventWhenSent }) {
  if (!refusal) return press.isAnswered;
  return press.hasWorked || (latestEvent !== eventWhenSent && contradicts[refusal]?.(latestEvent));
}

function dropOutdatedProblem() {
  if (problem && isOutdated(problem)) showProblem(null);
}

function hear(event, eventId) {
  latestEvent = event;
  show(event, eventId);
  for (const [subject, press] of presses) {
    press.hear(event);
    if (press.isAnswered) presses.delete(subject);
  }
  dropOutdatedProblem();
}

// A stream doesn't mention a change that's soon undone, so the event that would end a refusal may
// never come. If a quiet page still disagrees with one, this asks which of them is right.
async function hearPing() {
  const doubted = problem;
  if (!contradicts[doubted?.refusal]?.(latestEvent)) return;
  const { reply } = await request("GET", streamPath.replace("/events", ""));
  if (reply && problem === doubted && contradicts[doubted.refusal](reply)) showProblem(null);
}

// By the second click of a double click, another button may be under the pointer.
function onPress(button, action) {
  button.onclick = event => event.detail > 1 ? undefined : action();
  return button;
}

// EventSource can't send a bearer token, so this reads the stream itself, until it ends. Returns
// the response's status if it's refused.
async function readStream() {
  const connection = new AbortController();
  const giveUpLater = () => setTimeout(() => connection.abort(), longestSilenceMs);
  let timer = giveUpLater();
  const token = localStorage.token;
  const response = await fetch(streamPath, { headers: signedIn(), signal: connection.signal });

  // A change of password may have brought a new token meanwhile, and that one is good.
  if (response.status === 401 && localStorage.token === token) localStorage.removeItem("token");
  if (!response.ok) return response.status;

  const reader = response.body.pipeThrough(new TextDecoderStream()).getReader();
  let unfinished = "", eventId;
  for (let chunk = await reader.read(); !chunk.done; chunk = await reader.read()) {
    clearTimeout(timer);
    timer = giveUpLater();
    const lines = (unfinished + chunk.value).split("\n");
    unfinished = lines.pop();
    for (const line of lines) {
      if (line.startsWith(":")) hearPing();
      if (line.startsWith("id:")) eventId = line.slice("id:".length).trim();
      if (line.startsWith("data:")) hear(JSON.parse(line.slice("data:".length)), eventId);
    }
  }
}

let attempts = 0;
let retry;

// Keeps a stream open. Each call takes over from any earlier one.
async function follow(connection = "connecting") {
  const attempt = ++attempts;
  clearTimeout(retry);
  showConnection(connection);
  const httpStatus = localStorage.token && await readStream().catch(console.warn);
  if (attempt !== attempts) return;
  if (!localStorage.token) return showConnection("logged_out");

  // Someone who is forbidden may yet be made a TA, but that's rare.
  const [next, delay] = httpStatus === 403 ? ["forbidden", 30000] : ["lost", 1000 + Math.random() * 2000];
  showConnection(next);
  retry = setTimeout(() => follow(next), delay);
}

const enter = oneAtATime(async (press, path, login) => {
  const member = await press.send("POST", path, login);
  if (!member) return;
  localStorage.token = member.token;
  location.reload();
});

element("log-out").onclick = oneAtATime(async press => {
  await press.send("POST", "/logout");
  localStorage.removeItem("token");
  location.reload();
});

// A browser's tabs share one token, so when another logs in or out, this one mustn't go on showing
// a place that its buttons no longer act on.
addEventListener("storage", () => location.reload());
