// Drives one tab of Chromium through its debugging pipe, for what a scene's tab can't emulate.
import { spawn } from "node:child_process";
import { once } from "node:events";
import { resolve } from "node:path";
import { setTimeout as sleep } from "node:timers/promises";

// Asks until the answer is truthy, for up to a minute.
export async function until(what, ask) {
  for (let tries = 0; tries < 1200; tries++) {
    if (await ask()) return;
    await sleep(50);
  }
  throw new Error(`gave up waiting for ${what}`);
}

// Returns null if Chromium doesn't start.
export async function openTab() {
  const flags = ["--headless", "--remote-debugging-pipe", `--user-data-dir=${resolve("profile")}`];
  if (process.env.STET_NO_BROWSER_SANDBOX === "1") flags.push("--no-sandbox");
  const chromium = spawn(process.env.CHROME ?? process.env.CHROME_PATH ?? "chromium", flags, {
    stdio: ["ignore", "ignore", "ignore", "pipe", "pipe"],
  });
  const ended = once(chromium, "exit").then(() => null, () => null);
  const [requests, replies] = chromium.stdio.slice(3);
  for (const pipe of [requests, replies]) pipe.on("error", () => {});  // `ended` reports it

  const pending = new Map();
  let unread = "", lastId = 0, sessionId;
  replies.setEncoding("utf8").on("data", text => {
    const messages = (unread + text).split("\0");
    unread = messages.pop();
    for (const message of messages.map(json => JSON.parse(json))) pending.get(message.id)?.(message);
  });

  async function send(method, params = {}) {
    const id = ++lastId;
    requests.write(JSON.stringify({ id, sessionId, method, params }) + "\0");
    const answered = new Promise(answer => pending.set(id, answer));
    const reply = await Promise.race([answered, ended, sleep(60_000, null, { ref: false })]);
    if (!reply?.result) throw new Error(`${method}: ${reply?.error.message ?? "no answer"}`);
    return reply.result;
  }

  // Calls a function in the page.
  async function run(code, ...args) {
    const expression = `(${code})(...${JSON.stringify(args)})`;
    const reply = await send("Runtime.evaluate", { expression, awaitPromise: true, returnByValue: true });
    if (reply.exceptionDetails) throw new Error(reply.result.description);
    return reply.result.value;
  }

  const target = await send("Target.createTarget", { url: "about:blank" }).catch(() => null);
  if (!target) return null;
  ({ sessionId } = await send("Target.attachToTarget", { ...target, flatten: true }));
  return { send, run, close: () => (chromium.kill(), ended) };
}
