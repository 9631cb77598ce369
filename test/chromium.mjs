// Serves the built site on the loopback address, and drives one tab of Chromium.
import { spawn } from "node:child_process";
import { once } from "node:events";
import { existsSync, mkdtempSync, readFileSync, rmSync } from "node:fs";
import { createServer } from "node:http";
import { tmpdir } from "node:os";
import { extname, join } from "node:path";
import { setTimeout as sleep } from "node:timers/promises";

const mediaTypes = {
  ".css": "text/css",
  ".html": "text/html",
  ".js": "text/javascript",
  ".svg": "image/svg+xml",
};

export async function serve(site) {
  const server = createServer((request, response) => {
    const asked = join(site, new URL(request.url, "file:").pathname);
    const file = extname(asked) in mediaTypes && existsSync(asked) ? asked : join(site, "index.html");
    response.writeHead(200, { "content-type": mediaTypes[extname(file)] }).end(readFileSync(file));
  });
  await once(server.listen(0, "127.0.0.1"), "listening");
  return {
    origin: `http://127.0.0.1:${server.address().port}`,
    close: () => server.close().closeAllConnections(),
  };
}

// Returns a function that makes a DevTools call. Each message is JSON, and ends in a zero byte.
function connect(browser) {
  const waiting = [];
  let unread = "";
  browser.stdio[4].setEncoding("utf8").on("data", (chunk) => {
    const messages = chunk.split("\0");
    messages[0] = unread + messages[0];
    unread = messages.pop();
    for (const { id, result, error } of messages.map((text) => JSON.parse(text))) {
      if (error) waiting[id]?.reject(new Error(error.message));
      else waiting[id]?.resolve(result);
    }
  });
  browser.on("exit", () => waiting.forEach((call) => call.reject(new Error("Chromium has exited"))));
  return (method, params, sessionId) =>
    new Promise((resolve, reject) => {
      const id = waiting.push({ resolve, reject }) - 1;
      browser.stdio[3].write(JSON.stringify({ id, method, params, sessionId }) + "\0");
    });
}

export async function openTab() {
  const profile = mkdtempSync(join(tmpdir(), "ribbons-"));
  const flags = ["--headless", "--remote-debugging-pipe", `--user-data-dir=${profile}`];

  // Chromium won't start as root with its sandbox, and it loads only our own page.
  if (process.getuid() === 0) flags.push("--no-sandbox");
  const program = process.env.CHROME_PATH || process.env.CHROME || "chromium";
  const browser = spawn(program, flags, { stdio: ["ignore", "ignore", "ignore", "pipe", "pipe"] });
  const send = connect(browser);
  const { targetId } = await send("Target.createTarget", { url: "about:blank" });
  const { sessionId } = await send("Target.attachToTarget", { targetId, flatten: true });
  const call = (method, params) => send(method, params, sessionId);

  async function run(inPage, ...values) {
    const expression = `(${inPage})(...${JSON.stringify(values)})`;
    const reply = await call("Runtime.evaluate", { expression, returnByValue: true });
    if (reply.exceptionDetails) throw new Error(reply.result.description);
    return reply.result.value;
  }

  async function until(inPage, ...values) {
    for (const deadline = Date.now() + 30_000; Date.now() < deadline; await sleep(50)) {
      if (await run(inPage, ...values)) return;
    }
    throw new Error(`This never came true of [${values}]: ${inPage}`);
  }

  const appears = (selector) => until((selector) => document.querySelector(selector) !== null, selector);

  const texts = (selector) =>
    run((selector) => [...document.querySelectorAll(selector)].map((one) => one.textContent), selector);

  async function type(selector, text) {
    await appears(selector);
    await run((selector, text) => {
      const field = document.querySelector(selector);
      field.value = text;
      field.dispatchEvent(new Event("input", { bubbles: true }));
    }, selector, text);
  }

  const click = (label) =>
    until((label) => {
      const controls = [...document.querySelectorAll("a, button")];
      const control = controls.find((one) => one.textContent.trim() === label);
      control?.click();
      return control !== undefined;
    }, label);

  async function openBackup(show) {
    await click("Setup");
    await appears("input[type=file]");
    await run((backup) => {
      const chosen = new DataTransfer();
      chosen.items.add(new File([backup], "show.json", { type: "application/json" }));
      const input = document.querySelector("input[type=file]");
      input.files = chosen.files;
      input.dispatchEvent(new Event("change", { bubbles: true }));
    }, JSON.stringify(show));
    await click("Replace");
  }

  async function close() {
    await Promise.allSettled([once(browser, "exit"), send("Browser.close")]);
    rmSync(profile, { recursive: true, force: true, maxRetries: 10 });
  }

  return { call, run, until, appears, texts, type, click, openBackup, close };
}
