// The student's page. All that it shows about the queue comes from the event stream.
const element = id => document.getElementById(id);

const standings = {
  overdue: "You've reached the maximum wait, so nobody who came later will go ahead of you.",
  first_timer: "This is your first visit today.",
  returning: "You've been helped today, so first-timers go ahead until you reach the maximum wait.",
};

const problems = {
  400: "That wasn't accepted. A password needs 8 characters and can't be a common one or your " +
    "name, and a question can't be blank.",
  401: "That name and password don't match.",
  "403 bad_password": "That isn't your current password.",
  bad_name: "That name can't be used. Keep it short, with no slashes and no space at either end.",
  bad_course_code: "The course code is missing or wrong. Ask your instructor for it.",
  taken: "That name is taken.",
  already_waiting: "You're already in the queue.",
  queue_full: "The queue is full.",
};

// The server pings every second, so this much silence means that the connection is dead.
const longestSilenceMs = 15000;

function describe(place) {
  switch (place.status) {
    case "waiting": {
      const skipped = place.was_skipped ? " You missed a call. Miss another and you'll lose your place." : "";
      return [`You're number ${place.position} of ${place.queue_length}`, standings[place.standing] + skipped];
    }
    case "called": return ["It's your turn", `Go to ${place.called_by}.`];
    case "not_in_queue": return ["You're not in the queue", ""];
    case "connecting": return ["Connecting…", ""];
    case "logged_out": return ["", ""];
  }
}

function show(place) {
  const [headline, detail] = describe(place);
  document.title = headline || "Office hours";
  element("headline").textContent = headline;
  element("detail").textContent = detail;
  element("account").hidden = place.status !== "logged_out";
  element("log-out").hidden = place.status === "logged_out";
  element("change-password").hidden = place.status === "logged_out";
  element("join").hidden = place.status !== "not_in_queue";
  element("leave").hidden = place.status !== "waiting" && place.status !== "called";
  element("leave").textContent = place.status === "called" ? "I've been helped" : "Leave the queue";
}

function signedIn() {
  return localStorage.token ? { authorization: `Bearer ${localStorage.token}` } : {};
}

// Returns the reply's JSON, or else shows what went wrong and returns null.
async function send(method, path, body) {
  element("problem").textContent = element("notice").textContent = "";
  try {
    const headers = { "content-type": "application/json", ...signedIn() };
    const response = await fetch(path, { method, headers, body: JSON.stringify(body) });
    const reply = response.status === 204 ? {} : await response.json();
    if (response.ok) return reply;
    element("problem").textContent = problems[`${response.status} ${reply.error}`] ??
      problems[reply.error] ?? problems[response.status] ?? "That didn't work. Try again.";
  } catch {
    element("problem").textContent = "The server can't be reached. Try again.";
  }
  return null;
}

// EventSource can't send a bearer token, so this reads the stream itself, until it ends.
async function readStream() {
  const connection = new AbortController();
  const giveUpLater = () => setTimeout(() => connection.abort(), longestSilenceMs);
  let timer = giveUpLater();
  const token = localStorage.token;
  const response = await fetch("/queue/me/events", { headers: signedIn(), signal: connection.signal });

  // A change of password may have brought a new token meanwhile, and that one is good.
  if (response.status === 401 && localStorage.token === token) localStorage.removeItem("token");
  if (!response.ok) return;

  const reader = response.body.pipeThrough(new TextDecoderStream()).getReader();
  let unfinished = "";
  for (let chunk = await reader.read(); !chunk.done; chunk = await reader.read()) {
    clearTimeout(timer);
    timer = giveUpLater();
    const lines = (unfinished + chunk.value).split("\n");
    unfinished = lines.pop();
    for (const line of lines) {
      if (line.startsWith("data:")) show(JSON.parse(line.slice("data:".length)));
    }
  }
}

let attempts = 0;
let retry;

// Keeps a stream open. Each call takes over from any earlier one.
async function follow() {
  const attempt = ++attempts;
  clearTimeout(retry);
  show({ status: "connecting" });
  if (localStorage.token) await readStream().catch(console.warn);
  if (attempt !== attempts) return;
  if (!localStorage.token) return show({ status: "logged_out" });

  // A position that may be out of date isn't left on the page.
  show({ status: "connecting" });
  retry = setTimeout(follow, 1000 + Math.random() * 2000);
}

element("account").onsubmit = async event => {
  event.preventDefault();
  const login = { name: element("name").value, password: element("password").value };
  if (event.submitter.value === "/signup") login.course_code = element("course-code").value;
  const member = await send("POST", event.submitter.value, login);
  if (!member) return;
  localStorage.token = member.token;
  location.reload();
};

element("join").onsubmit = async event => {
  event.preventDefault();
  if (await send("POST", "/queue", { question: element("question").value })) event.target.reset();
};

element("leave").onclick = () => send("DELETE", "/queue/me");

element("change-password").onsubmit = async event => {
  event.preventDefault();
  const change = { old_password: element("old-password").value, new_password: element("new-password").value };
  const member = await send("PUT", "/password", change);
  if (!member) return;
  event.target.reset();
  element("notice").textContent = "Your password has been changed.";

  // The server has ended the old token's stream.
  localStorage.token = member.token;
  follow();
};

element("log-out").onclick = async () => {
  await send("POST", "/logout");
  localStorage.removeItem("token");
  location.reload();
};

// A browser's tabs share one token, so when another logs in or out, this one mustn't go on showing
// a place that its buttons no longer act on.
addEventListener("storage", () => location.reload());

follow();
