// What the tests do on a page, and look for there.
import { becomes, password } from "./server.mjs";

export const says = (page, id, text) => becomes(() => page.text(id), text);

export const pressSignUp = (page, name, typed = password, code = "") =>
  page.submit("account", "Sign up", { name, password: typed, "course-code": code });

export const pressLogIn = (page, name, typed = password) => page.submit("account", "Log in", { name, password: typed });

export const pressChangePassword = (page, from = password, to = "a second password") =>
  page.submit("change-password", "Change password", { "old-password": from, "new-password": to });

export const pressJoin = (page, question = "Why?") => page.submit("join", "Join the queue", { question });

export const pressOpen = (page, minutes) => page.submit("open", "Open", { minutes });

// The button is disabled for half a second after each pull.
export function pressPull(page) {
  page.passTime(500);
  return page.click("pull");
}

// How a page shows a time that isn't today.
export const dayAndTime = time =>
  new Date(time).toLocaleTimeString([], { weekday: "long", hour: "numeric", minute: "2-digit" });
