#!/usr/bin/env node
// Reads the beads' ticks from pictures of the page, since a scene can't force the colors as
// Windows' contrast themes do. It's skipped if Chromium doesn't start.
import assert from "node:assert/strict";
import { spawn } from "node:child_process";
import { writeFileSync } from "node:fs";
import { openTab, until } from "./parts/chromium.mjs";

const { PROGRAM, SKIP_FILE, URL: site } = process.env;
const labels = `teapot umbrella banana ladder candle sock guitar cactus key bicycle toothbrush book
  hammer egg balloon chair scissors soap kite bucket`.split(/\s+/);
const looks = ["none", "active"].flatMap(forced => [[forced, "light"], [forced, "dark"]]);

// ## The game

function post(path, args, cookie = "") {
  const headers = { "content-type": "application/json", "idempotency-key": crypto.randomUUID(), cookie };
  return fetch(`${site}/_calls/${path}`, { method: "POST", headers, body: JSON.stringify(args) });
}

async function signUp(name) {
  const reply = await post("account/sign_up", { name, password: "a-password" });
  const cookies = reply.headers.getSetCookie().map(cookie => cookie.split(";")[0]);
  async function call(path, args) {
    const answer = await post(path, args, cookies.join("; "));
    assert.ok(answer.ok, `${path} got ${answer.status}`);
    return answer.json();
  }
  return { name, cookies, call };
}

// Returns the game's id, and its players in the order of play.
async function deal() {
  const players = await Promise.all(["Ann", "Bo", "Cy"].map(signUp));
  const [host, ...friends] = players;
  const id = await host.call("lobby/host", { setup: { title: "Friday night", pace: "over_days", labels } });
  const { code } = await host.call("board/get", { id });
  for (const friend of friends) await friend.call("invitations/join", { code });
  await host.call("deal/start", { id });
  const { seats } = await host.call("board/get", { id });
  return [id, seats.map(seat => players.find(player => player.name === seat.name))];
}

// ## The page

// Runs `check` on this player's page in each look.
async function inEachLook(player, id, check) {
  for (const [name, value] of player.cookies.map(cookie => cookie.split("="))) {
    await tab.send("Network.setCookie", { name, value, url: site });
  }
  for (const [forced, scheme] of looks) {
    console.log(`${check.name}, with forced-colors ${forced} and a ${scheme} scheme`);
    const media = { "forced-colors": forced, "prefers-color-scheme": scheme, "prefers-reduced-motion": "reduce" };
    const features = Object.entries(media).map(([name, value]) => ({ name, value }));
    await tab.send("Emulation.setEmulatedMedia", { features });
    await tab.send("Page.navigate", { url: `${site}/games/${id}` });
    await until("the page", () => tab.run(() => document.readyState === "complete" && !!document.querySelector(".tray")));
    await check();
  }
}

async function click(selector) {
  await until(selector, () => tab.run(wanted => !!document.querySelector(wanted), selector));
  await tab.run(async wanted => {
    document.querySelector(wanted).click();
    await new Promise(requestAnimationFrame);
    for (const animation of document.getAnimations()) animation.finish();
  }, selector);
}

const press = label => click(`[aria-label=${label}]`);

const picture = async clip => (await tab.send("Page.captureScreenshot", { clip })).data;

async function pictureOf(label) {
  const box = await tab.run(name => document.querySelector(`[aria-label=${name}]`).getBoundingClientRect().toJSON(), label);
  return picture({ ...box, scale: 1 });
}

// The labels of the beads that have something plain to see in the middle of their circle.
async function marked() {
  return tab.run(async png => {
    const image = await createImageBitmap(new Blob([Uint8Array.from(atob(png), c => c.charCodeAt())]));
    const pen = new OffscreenCanvas(image.width, image.height).getContext("2d");
    pen.drawImage(image, 0, 0);
    const choices = [...document.querySelectorAll(".choice")];
    if (choices.length === 0) throw new Error("there are no beads to choose");
    return choices.filter(choice => {
      const { x, y, width, height } = choice.querySelector(".tick").getBoundingClientRect();
      const { data } = pen.getImageData(x + width / 2 - 5, y + height / 2 - 5, 10, 10);
      const greens = data.filter((_, at) => at % 4 === 1);
      return Math.max(...greens) - Math.min(...greens) > 50;
    }).map(choice => choice.querySelector(".tag").textContent);
  }, await picture());
}

// ## The checks

async function ballot() {
  assert.deepEqual(await marked(), []);
  const atFirst = await pictureOf("guitar");
  await press("teapot");
  await press("guitar");
  assert.deepEqual(await marked(), ["teapot", "guitar"]);
  await press("guitar");
  assert.deepEqual(await marked(), ["teapot"]);
  assert.ok(await pictureOf("guitar") === atFirst, "an unticked bead looks as it did at first");

  // Each bead is seen with its tick and without it, beside neighbors that are the other way.
  const everyOther = start => labels.filter((_, bead) => bead % 2 === start);
  for (const label of everyOther(0).slice(1)) await press(label);
  assert.deepEqual(await marked(), everyOther(0));
  for (const label of labels) await press(label);
  assert.deepEqual(await marked(), everyOther(1));

  // The link first says "Tick all", and then "Clear".
  await click(".bar .link");
  assert.deepEqual(await marked(), labels);
  await click(".bar .link");
  assert.deepEqual(await marked(), []);
}

async function picking() {
  assert.deepEqual(await marked(), []);
  const held = await tab.run(() => [...document.querySelectorAll(".pick .tag")].map(tag => tag.textContent));
  for (const label of [held[0], held[1], held.at(-1)]) {
    await press(label);
    assert.deepEqual(await marked(), [label]);
  }
}

async function naming() {
  await click(".offer button");
  await picking();
}

async function play() {
  const [id, order] = await deal();
  const [first, ...others] = order;
  const everything = labels.map((_, bead) => bead);
  const theirs = await Promise.all(others.map(async player => (await player.call("board/get", { id })).my_bead));

  // Three shakes open naming, and the fourth leaves just the first player in.
  for (let turn = 1; turn <= 4; turn++) {
    const writer = order[(turn - 1) % 3];
    if (turn === 4) await inEachLook(first, id, naming);
    await writer.call("turns/write_sieve", { id, turn, sieve: "round things" });
    if (turn === 1) await inEachLook(others[0], id, ballot);
    const ticked = everything.filter(bead => turn < 4 || !theirs.includes(bead));
    for (const voter of order.filter(player => player !== writer)) {
      await voter.call("turns/vote", { id, turn, ticked });
    }
  }
  await inEachLook(others[0], id, picking);
}

const tab = await openTab();
if (!tab) {
  writeFileSync(SKIP_FILE, "Chromium didn't start");
  process.exit(0);
}

const server = spawn(PROGRAM, { stdio: "ignore" });
try {
  await until("the server", () => fetch(`${site}/healthz`).then(reply => reply.ok, () => false));
  await tab.send("Emulation.setDeviceMetricsOverride", { width: 1280, height: 1400, deviceScaleFactor: 1, mobile: false });
  await play();
} finally {
  server.kill();
  await tab.close();
}
