// Just enough of a browser to run a page's scripts. The HTML, the script and every reply come from
// the real server. Timers fire only when the test lets time pass.
import assert from "node:assert/strict";
import vm from "node:vm";

// A network may split a stream anywhere, even inside a character.
const byteByByte = () => new TransformStream({
  transform(bytes, out) { for (const byte of bytes) out.enqueue(Uint8Array.of(byte)); },
});

// Holds up a stream for as long as its tab's is silent.
const unlessSilent = tab => new TransformStream({
  async transform(bytes, out) {
    await tab.silence;
    out.enqueue(bytes);
  },
});

// The tabs of one browser share its storage, and each is told when another changes it.
function storageFor(tab) {
  const { stored, tabs } = tab.browser;
  const change = (key, value) => {
    if (stored[key] === value) return true;
    if (value === undefined) delete stored[key]; else stored[key] = value;
    for (const other of tabs) {
      if (other !== tab) queueMicrotask(() => other.listeners.storage?.({ key }));
    }
    return true;
  };
  return new Proxy({}, {
    get: (_, key) => key === "removeItem" ? removed => change(removed, undefined) : stored[key],
    set: (_, key, value) => change(key, value),
  });
}

// Elements are sealed, so that a misspelled property, or markup from innerHTML, fails the test.
const newElement = (hidden = false) => Object.seal({
  hidden,
  disabled: false,
  textContent: "",
  value: "",
  children: [],
  onclick: null,
  onsubmit: null,
  append(...children) { this.children.push(...children); },
  replaceChildren(...children) { this.children = children; },
});

const textOf = node => typeof node === "string" ? node : node.textContent + node.children.map(textOf).join("");

export class Tab {
  now = 0;
  held = {};
  faults = [];
  // Every failure that the tab has shown, however briefly.
  problems = [];
  // How many of its presses have sent a request.
  writes = 0;

  // Opens a browser of its own, unless it's given another tab's.
  static async open(site, browser = { stored: {}, tabs: [] }) {
    const tab = Object.assign(new Tab(), { site, browser, listeners: {} });
    tab.localStorage = storageFor(tab);
    browser.tabs.push(tab);
    await tab.load();
    return tab;
  }

  async load() {
    this.unloading?.abort();
    const unloading = this.unloading = new AbortController();
    const html = await (await fetch(this.site)).text();
    let script = "";
    for (const [, path] of html.matchAll(/<script src="(.*?)"/g)) {
      script += await (await fetch(new URL(path, this.site))).text();
    }

    // A browser drops a load once a later one has begun.
    if (unloading.signal.aborted) return this.loading;

    const elements = new Map();
    for (const [tag, id] of html.matchAll(/<\w+ id="(.*?)".*?>/g)) {
      elements.set(id, newElement(/ hidden\b/.test(tag)));
    }

    elements.set("problem", new Proxy(elements.get("problem"), {
      set: (alert, property, text) => (text && this.problems.push(text), Reflect.set(alert, property, text)),
    }));

    const timers = new Set();
    const document = { title: "", getElementById: id => elements.get(id) ?? null, createElement: () => newElement() };
    Object.assign(this, { html, elements, timers, document, listeners: {} });
    vm.runInNewContext(`"use strict"; ${script}`, {
      AbortController,
      TextDecoderStream,
      addEventListener: (name, listener) => { this.listeners[name] = listener; },
      console: { warn() {} },
      document,
      localStorage: this.localStorage,
      location: { reload: () => { this.loading = this.load(); } },
      performance: { now: () => this.now },
      clearTimeout: timer => timers.delete(timer),
      setTimeout: (action, ms) => {
        const timer = { action, at: this.now + ms };
        timers.add(timer);
        return timer;
      },
      fetch: async (path, options) => {
        const [isStream, isWrite] = [path.endsWith("/events"), (options.method ?? "GET") !== "GET"];
        const fault = isWrite ? this.faults.shift() : undefined;
        if (isWrite) this.writes++;
        await fault?.request?.();
        if (fault?.answer) return fault.answer;
        const response = await fetch(new URL(path, this.site), options);
        await fault?.reply?.();
        await this.held[path];
        const arriving = isStream ? response.body.pipeThrough(unlessSilent(this)) : response.body;
        const body = arriving?.pipeThrough(byteByByte(), { signal: unloading.signal });
        return new Response(body, { status: response.status });
      },
    });
  }

  passTime(ms) {
    this.now += ms;
    for (const timer of [...this.timers]) {
      if (timer.at <= this.now && this.timers.delete(timer)) timer.action();
    }
  }

  // Keeps the replies from this path on their way, until the function that's returned is called.
  hold(path) {
    let release;
    this.held[path] = new Promise(resolve => release = resolve);
    return release;
  }

  // Loses the next press's "request" or "reply".
  lose(part) { this.faults.push({ [part]() { throw new TypeError("Failed to fetch"); } }); }

  // Holds it up instead. `isHeld` resolves once it has got that far, and `release` lets it go on.
  delay(part) {
    let release;
    const released = new Promise(resolve => release = resolve);
    const isHeld = new Promise(resolve => this.faults.push({ [part]: () => (resolve(), released) }));
    return { isHeld, release };
  }

  // Answers the next press in the server's place, once it's released.
  refuse(status, error) {
    const delayed = this.delay("request");
    this.faults.at(-1).answer = new Response(JSON.stringify({ error }), { status });
    return delayed;
  }

  // Nothing comes down the stream until the function that's returned is called.
  silenceStream() {
    let resume;
    this.silence = new Promise(resolve => resume = resolve);
    return resume;
  }

  text(id) { return this.elements.get(id).textContent; }

  isShown(id) { return !this.elements.get(id).hidden; }

  // The text of each cell in a table's body.
  rows(id) { return this.elements.get(id).children.map(row => row.children.map(textOf)); }

  controls() {
    return ["account", "join", "leave", "change-password", "log-out"].filter(id => !this.elements.get(id).hidden);
  }

  // This and `submit` wait for any reload, so that the test never acts on a page that has gone.
  // `detail` is 2 for the second click of a double click.
  async click(id, detail = 1) {
    assert(!this.elements.get(id).hidden, `#${id} is hidden`);
    if (!this.elements.get(id).disabled) await this.elements.get(id).onclick({ detail });
    await this.loading;
  }

  async clickInRow(id, index, label, detail = 1) {
    const cell = this.elements.get(id).children[index].children.find(cell => textOf(cell) === label);
    await cell.children[0].onclick({ detail });
  }

  // Fills in a form's fields, and presses its button that has this label.
  async submit(id, label, fields) {
    assert(!this.elements.get(id).hidden, `#${id} is hidden`);
    const form = this.html.match(new RegExp(`<form id="${id}".*?</form>`, "s"))[0];
    const [, value = ""] = form.match(new RegExp(`<button(?: value="(.*?)")?>${label}<`));
    for (const [field, text] of Object.entries(fields)) this.elements.get(field).value = text;

    let staysOnPage = false;
    const submitted = this.elements.get(id).onsubmit({
      submitter: { value },
      target: { reset: () => Object.keys(fields).forEach(field => this.elements.get(field).value = "") },
      preventDefault() { staysOnPage = true; },
    });
    assert(staysOnPage, "a browser would send the form itself");
    await submitted;
    await this.loading;
  }
}
