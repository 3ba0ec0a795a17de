// The staff's page. All that it shows about the queue comes from the event stream.
const streamPath = "/queue/events";

const standings = { overdue: "Overdue", first_timer: "First-timer", returning: "Returning" };

const outcomes = {
  handed_back: "was handed back",
  sent_back: "was sent back to wait",
  sent_home: "was sent home",
  removed: "missed two calls, and lost their place",
};

const connections = {
  connecting: "Connecting…",
  lost: "The connection to the server was lost. Reconnecting…",
  forbidden: "This page is for staff, and your account isn't a TA's.",
};

const problems = {
  400: "That wasn't accepted. Check what you typed.",
  401: "That name and password don't match.",
  403: "Only staff can do that.",
  404: "That call has already ended.",
  queue_empty: "Nobody is waiting.",
};

// For each refusal about the queue, whether an event shows otherwise.
const contradicts = { queue_empty: queue => queue.waiting.length > 0 };

// Append takes a string as text, so what a student typed is never read as markup.
function make(tag, ...children) {
  const made = document.createElement(tag);
  made.append(...children);
  return made;
}

const row = (...cells) => make("tr", ...cells.map(cell => make("td", cell)));

function describeHours({ hours, closes_at }) {
  switch (hours) {
    case "open": return closes_at ? `The queue is open, and closes at ${timeOfDay(closes_at)}.` : "The queue is open.";
    case "closed": return "The queue is closed. Those waiting can still be pulled.";
    case "ended": return "Office hours have ended.";
  }
}

// Each wait's start is by `performance.now`, since this machine's clock may not match the server's.
let waits = [];

function showWaits() {
  for (const { label, began } of waits) {
    const text = `${Math.floor((performance.now() - began) / 60000)} min`;
    if (label.textContent !== text) label.textContent = text;
  }
}

function showWaiting(waiting, serverTime) {
  waits = waiting.map(({ waiting_since }) => ({
    label: make("span"),
    began: performance.now() - (Date.parse(serverTime) - Date.parse(waiting_since)),
  }));
  showWaits();
  element("waiting-heading").textContent = `Waiting (${waiting.length})`;
  element("waiting").replaceChildren(...waiting.map((it, i) =>
    row(`${it.position}`, it.student, it.question, standings[it.standing], waits[i].label, it.was_skipped ? "Yes" : "No")));
}

const callIds = queue => queue.calls.map(call => call.id);

// The list doesn't say which calls are this page's, so only a reply can tell whether a pull arrived.
const pull = () => sendOnce({ subject: "pull", method: "POST", path: "/calls", idsIn: callIds });

async function endCall({ id, student }, how) {
  const path = `/calls/${id}/${how}`;
  const isShownBy = queue => !callIds(queue).includes(id);
  const reply = await sendOnce({ subject: path, method: "POST", path, isShownBy });
  if (reply?.outcome) element("notice").textContent = `${student} ${outcomes[reply.outcome]}.`;
}

function changeHours(how, body) {
  const before = element("hours").textContent;
  return sendOnce({
    subject: "hours",
    choice: JSON.stringify([how, body]),
    method: "POST",
    path: `/hours/${how}`,
    body,
    isShownBy: queue => describeHours(queue) !== before,
  });
}

let shownCalls;

function showCalls(calls) {
  // Replacing a button would lose a press that had begun, and the keyboard's focus.
  const ids = calls.map(call => call.id).join();
  if (ids === shownCalls) return;
  shownCalls = ids;

  element("calls-heading").textContent = `Open calls (${calls.length})`;
  element("calls").replaceChildren(...calls.map(call => row(
    call.student,
    call.question,
    call.called_by,
    onPress(make("button", "Finish"), () => endCall(call, "finish")),
    onPress(make("button", "Skip"), () => endCall(call, "skip")),
    onPress(make("button", "Hand back"), () => endCall(call, "hand_back")),
  )));
}

function showFrame(status) {
  element("connection").textContent = connections[status] ?? "";
  element("student-link").hidden = status !== "forbidden";
  element("account").hidden = status !== "logged_out";
  element("log-out").hidden = status === "logged_out";
  element("board").hidden = status !== "live";
}

function show(queue, serverTime) {
  showFrame("live");
  showCalls(queue.calls);
  showWaiting(queue.waiting, serverTime);
  element("hours").textContent = describeHours(queue);
  const count = queue.waiting.length;
  element("confirm-text").textContent =
    `End office hours? ${count} ${count === 1 ? "student" : "students"} would be sent home.`;
}

// A queue that may be out of date, or that they may no longer see, isn't left on the page.
function showConnection(status) {
  showFrame(status);
  showCalls([]);
  showWaiting([]);
  element("confirm").hidden = true;

  // A pull may have been lost with the connection, and would then never be answered.
  element("pull").disabled = false;
}

element("account").onsubmit = event => {
  event.preventDefault();
  return enter("/login", { name: element("name").value, password: element("password").value });
};

// A double press isn't always reported as a double click, and may be slower than the reply.
onPress(element("pull"), async () => {
  element("pull").disabled = true;
  await pull();
  setTimeout(() => element("pull").disabled = false, 500);
});

// The minutes stay in their field, or a second press would drop the closing time.
element("open").onsubmit = event => {
  event.preventDefault();
  const minutes = element("minutes").value;
  return changeHours("open", minutes === "" ? {} : { minutes: Number(minutes) });
};

onPress(element("close"), () => changeHours("close"));
onPress(element("end"), () => { element("confirm").hidden = false; });
onPress(element("cancel-end"), () => { element("confirm").hidden = true; });
onPress(element("confirm-end"), () => {
  element("confirm").hidden = true;
  return changeHours("end");
});

(function countWaits() {
  showWaits();
  setTimeout(countWaits, 1000);
})();

follow();
