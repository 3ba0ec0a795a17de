// The student's page. All that it shows about the queue comes from the event stream.
const streamPath = "/queue/me/events";

const standings = {
  overdue: "You've reached the maximum wait, so nobody who came later will go ahead of you.",
  first_timer: "This is your first visit today.",
  returning: "You've been helped today, so first-timers go ahead until you reach the maximum wait.",
};

const reasons = {
  hours_ended: "Office hours ended before you were seen.",
  missed_calls: "You missed two calls, so you lost your place.",
};

const problems = {
  400: "That wasn't accepted. A password needs 8 characters and can't be a common one or your " +
    "name, and a question can't be blank.",
  401: "That name and password don't match.",
  "403 bad_password": "That isn't your current password.",
  bad_name: "That name can't be used. Keep it short, with no slashes and no space at either end.",
  bad_course_code: "The course code is missing or wrong. Ask your instructor for it.",
  taken: "That name is taken.",
  already_waiting: "You're already in the queue.",
  queue_closed: "The queue is closed.",
  queue_full: "The queue is full.",
};

const isAway = place => place.status === "not_in_queue";

// For each refusal about the queue, whether an event shows otherwise. `not_found` is a leave's.
const contradicts = {
  already_waiting: place => place.status !== "waiting",
  queue_closed: place => place.hours === "open",
  queue_full: place => !isAway(place) || place.hours === "ended",
  not_found: isAway,
};

function describe(place) {
  switch (place.status) {
    case "waiting": {
      const skipped = place.was_skipped ? " You missed a call. Miss another and you'll lose your place." : "";
      return [`You're number ${place.position} of ${place.queue_length}`, standings[place.standing] + skipped];
    }
    case "called": return ["It's your turn", `Go to ${place.called_by}.`];
    case "not_in_queue": return ["You're not in the queue", reasons[place.reason] ?? ""];
    case "connecting": return ["Connecting…", ""];
    case "logged_out": return ["", ""];
  }
}

function describeHours(place) {
  switch (place.hours) {
    case "open": return place.closes_at ? `The queue closes at ${timeOfDay(place.closes_at)}.` : "";
    case "closed": return `The queue is closed.${place.status === "waiting" ? " You keep your place." : ""}`;
    case "ended": return "The queue is closed. Office hours have ended.";
    default: return "";
  }
}

function show(place) {
  const [headline, detail] = describe(place);
  document.title = headline || "Office hours";
  element("headline").textContent = headline;
  element("detail").textContent = detail;
  element("hours").textContent = describeHours(place);
  element("account").hidden = place.status !== "logged_out";
  element("log-out").hidden = place.status === "logged_out";
  element("change-password").hidden = place.status === "logged_out";
  element("join").hidden = place.status !== "not_in_queue" || place.hours !== "open";
  element("leave").hidden = place.status !== "waiting" && place.status !== "called";
  element("leave").textContent = place.status === "called" ? "I've been helped" : "Leave the queue";
}

// A position that may be out of date isn't left on the page.
const showConnection = status => show({ status: status === "logged_out" ? status : "connecting" });

element("account").onsubmit = event => {
  event.preventDefault();
  const login = { name: element("name").value, password: element("password").value };
  if (event.submitter.value === "/signup") login.course_code = element("course-code").value;
  return enter(event.submitter.value, login);
};

element("join").onsubmit = async event => {
  event.preventDefault();
  const joined = await sendOnce({
    subject: "join",
    method: "POST",
    path: "/queue",
    body: { question: element("question").value },
    isShownBy: place => !isAway(place),
  });
  if (joined) event.target.reset();
};

onPress(element("leave"), () => sendOnce({ subject: "leave", method: "DELETE", path: "/queue/me", isShownBy: isAway }));

const changePassword = oneAtATime(async (press, form) => {
  const change = { old_password: element("old-password").value, new_password: element("new-password").value };
  const member = await press.send("PUT", "/password", change);
  if (!member) return;
  form.reset();
  element("notice").textContent = "Your password has been changed.";

  // The server has ended the old token's stream.
  localStorage.token = member.token;
  follow();
});

element("change-password").onsubmit = event => {
  event.preventDefault();
  return changePassword(event.target);
};

follow();
