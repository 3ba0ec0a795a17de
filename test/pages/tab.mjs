// Just enough of a browser to run the page's script. The HTML, the script and every reply come from
// the real server. Timers fire only when the test lets time pass.
import assert from "node:assert/strict";
import vm from "node:vm";

// A network may split a stream anywhere, even inside a character.
const byteByByte = () => new TransformStream({
  transform(bytes, out) { for (const byte of bytes) out.enqueue(Uint8Array.of(byte)); },
});

// The tabs of one browser share its storage, and each is told when another changes it.
function storageFor(tab) {
  const { stored, tabs } = tab.browser;
  const change = (key, value) => {
    if (stored[key] === value) return true;
    if (value === undefined) delete stored[key]; else stored[key] = value;
    for (const other of tabs) {
      if (other !== tab) queueMicrotask(() => other.listeners.storage?.({ key }));
    }
    return true;
  };
  return new Proxy({}, {
    get: (_, key) => key === "removeItem" ? removed => change(removed, undefined) : stored[key],
    set: (_, key, value) => change(key, value),
  });
}

export class Tab {
  now = 0;
  held = {};

  // Opens a browser of its own, unless it's given another tab's.
  static async open(site, browser = { stored: {}, tabs: [] }) {
    const tab = Object.assign(new Tab(), { site, browser, listeners: {} });
    tab.localStorage = storageFor(tab);
    browser.tabs.push(tab);
    await tab.load();
    return tab;
  }

  async load() {
    this.unloading?.abort();
    const unloading = this.unloading = new AbortController();
    const html = await (await fetch(this.site)).text();
    let script = "";
    for (const [, path] of html.matchAll(/<script src="(.*?)"/g)) {
      script += await (await fetch(new URL(path, this.site))).text();
    }

    // Elements are sealed, so that a misspelled property, or markup from innerHTML, fails the test.
    const elements = new Map();
    for (const [tag, id] of html.matchAll(/<\w+ id="(.*?)".*?>/g)) {
      const hidden = / hidden\b/.test(tag);
      elements.set(id, Object.seal({ hidden, textContent: "", value: "", onclick: null, onsubmit: null }));
    }

    const timers = new Set();
    const document = { title: "", getElementById: id => elements.get(id) ?? null };
    Object.assign(this, { html, elements, timers, document, listeners: {} });
    vm.runInNewContext(`"use strict"; ${script}`, {
      AbortController,
      TextDecoderStream,
      addEventListener: (name, listener) => { this.listeners[name] = listener; },
      console: { warn() {} },
      document,
      localStorage: this.localStorage,
      location: { reload: () => { this.loading = this.load(); } },
      clearTimeout: timer => timers.delete(timer),
      setTimeout: (action, ms) => {
        const timer = { action, at: this.now + ms };
        timers.add(timer);
        return timer;
      },
      fetch: async (path, options) => {
        const response = await fetch(new URL(path, this.site), options);
        await this.held[path];
        const body = response.body?.pipeThrough(byteByByte(), { signal: unloading.signal });
        return new Response(body, { status: response.status });
      },
    });
  }

  passTime(ms) {
    this.now += ms;
    for (const timer of [...this.timers]) {
      if (timer.at <= this.now && this.timers.delete(timer)) timer.action();
    }
  }

  // Keeps the replies from this path on their way, until the function that's returned is called.
  hold(path) {
    let release;
    this.held[path] = new Promise(resolve => release = resolve);
    return release;
  }

  text(id) { return this.elements.get(id).textContent; }

  controls() {
    return ["account", "join", "leave", "change-password", "log-out"].filter(id => !this.elements.get(id).hidden);
  }

  // This and `submit` wait for any reload, so that the test never acts on a page that has gone.
  async click(id) {
    assert(!this.elements.get(id).hidden, `#${id} is hidden`);
    await this.elements.get(id).onclick();
    await this.loading;
  }

  // Fills in a form's fields, and presses its button that has this label.
  async submit(id, label, fields) {
    assert(!this.elements.get(id).hidden, `#${id} is hidden`);
    const form = this.html.match(new RegExp(`<form id="${id}".*?</form>`, "s"))[0];
    const [, value = ""] = form.match(new RegExp(`<button(?: value="(.*?)")?>${label}<`));
    for (const [field, text] of Object.entries(fields)) this.elements.get(field).value = text;

    let staysOnPage = false;
    const submitted = this.elements.get(id).onsubmit({
      submitter: { value },
      target: { reset: () => Object.keys(fields).forEach(field => this.elements.get(field).value = "") },
      preventDefault() { staysOnPage = true; },
    });
    assert(staysOnPage, "a browser would send the form itself");
    await submitted;
    await this.loading;
  }
}
