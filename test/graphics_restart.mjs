#!/usr/bin/env node
// Restarts Chromium's graphics under the built page, which wipes every canvas. A page test can't
// stage that.
import assert from "node:assert/strict";
import { execFileSync, spawn, spawnSync } from "node:child_process";
import { once } from "node:events";
import fs from "node:fs";
import http from "node:http";
import os from "node:os";
import path from "node:path";
import { setTimeout as sleep } from "node:timers/promises";

const { SITE, SKIP_FILE, CHROME, CHROME_PATH } = process.env;

// A sparkle isn't saved, so this share of the picture may differ after a reload.
const sparkleShare = 0.005;

function skip(reason) {
  fs.writeFileSync(SKIP_FILE, reason);
  process.exit(0);
}

// The save of the tests' first season. Stet prints a text as JSON does, but escapes its braces too.
function playedFor(days) {
  const line = `json.encode(played_for(${days}))`;
  const command = ["eval", "site/src/app.tests", "--json", line];
  const report = execFileSync("stet", command, { stdio: "pipe" });
  return JSON.parse(JSON.parse(report).lines[0].cases[0].results[0].replace(/\\([{}])/g, "$1"));
}

const types = { ".html": "text/html", ".js": "text/javascript", ".css": "text/css" };
const server = http.createServer((request, response) => {
  const file = path.join(SITE, request.url === "/" ? "index.html" : request.url);
  if (!fs.existsSync(file)) return response.writeHead(404).end();
  response.writeHead(200, { "content-type": types[path.extname(file)] ?? "text/plain" });
  response.end(fs.readFileSync(file));
});
await once(server.listen(0, "127.0.0.1"), "listening");
const origin = `http://127.0.0.1:${server.address().port}`;

const program = [CHROME_PATH, CHROME, "chromium", "chromium-browser", "google-chrome"]
  .find(name => name && !spawnSync(name, ["--version"]).error) ?? skip("There's no Chromium.");
const profile = fs.mkdtempSync(path.join(os.tmpdir(), "climbers-"));
const chromium = spawn(program, [
  "--headless", "--remote-debugging-pipe", `--user-data-dir=${profile}`,
  // These have a GPU draw the canvases, though it's one that's made of software.
  "--use-angle=swiftshader", "--enable-unsafe-swiftshader", "--ignore-gpu-blocklist",
  "--enable-gpu-rasterization", "--disable-gpu-process-crash-limit",
  ...(process.getuid() === 0 ? ["--no-sandbox"] : []),
], { stdio: ["ignore", "ignore", "ignore", "pipe", "pipe"] });
setTimeout(() => assert.fail("Chromium has stopped answering."), 300_000).unref();

const waiting = new Map();
let lastId = 0, unread = "";
chromium.stdio[4].setEncoding("utf8").on("data", text => {
  const messages = (unread + text).split("\0");
  unread = messages.pop();
  for (const message of messages.map(json => JSON.parse(json))) waiting.get(message.id)?.(message);
});

async function send(method, params = {}, sessionId = undefined) {
  const id = ++lastId;
  chromium.stdio[3].write(JSON.stringify({ id, method, params, sessionId }) + "\0");
  const { result, error } = await new Promise(resolve => waiting.set(id, resolve));
  assert.equal(error, undefined);
  return result;
}

const { targetId } = await send("Target.createTarget", { url: "about:blank" });
const { sessionId } = await send("Target.attachToTarget", { targetId, flatten: true });

// The game's time only passes while `isTimePassing` is set, so that two looks can be compared.
await send("Page.enable", {}, sessionId);
await send("Page.addScriptToEvaluateOnNewDocument", { source: `{
  const request = requestAnimationFrame;
  let time = 0;
  requestAnimationFrame = draw => request(now => draw(window.isTimePassing ? time = now : time));
}` }, sessionId);

// A small picture is quick to draw in software.
function resize(width) {
  const size = { width, height: 600, deviceScaleFactor: 1, mobile: false };
  return send("Emulation.setDeviceMetricsOverride", size, sessionId);
}

async function inPage(code, ...values) {
  const expression = `(${code})(...${JSON.stringify(values)})`;
  const options = { expression, awaitPromise: true, returnByValue: true };
  const { result, exceptionDetails } = await send("Runtime.evaluate", options, sessionId);
  assert.equal(exceptionDetails, undefined);
  return result.value;
}

async function until(condition) {
  while (!await inPage(condition)) await sleep(50);
}

async function reload() {
  await send("Page.navigate", { url: origin }, sessionId);

  // The first frame gives the canvas its size.
  await until(() => document.querySelector("#balcony[width]") !== null);
}

// The last page may save as it's left, so the garden is stored from one that's only the icon.
async function open(save) {
  await send("Page.navigate", { url: `${origin}/icon.svg` }, sessionId);
  await inPage(text => localStorage.setItem("garden", text), save);
  await reload();
}

// The whole picture, as its next frame has it. It's read from a copy, since Chromium takes a canvas
// that's often read away from the GPU.
function look() {
  return inPage(async () => {
    await new Promise(requestAnimationFrame);
    const pen = new OffscreenCanvas(180, 135).getContext("2d", { willReadFrequently: true });
    pen.drawImage(document.querySelector("#balcony"), 0, 0, 180, 135);
    return [...new Uint32Array(pen.getImageData(0, 0, 180, 135).data.buffer)];
  });
}

function expectAlike(seen, right, when) {
  const differ = (a, b) => [0, 8, 16, 24].some(n => Math.abs((a >> n & 255) - (b >> n & 255)) > 16);
  const share = seen.filter((pixel, i) => differ(pixel, right[i])).length / right.length;
  assert.ok(share <= sparkleShare, `${when}, ${Math.round(share * 100)}% of the picture is wrong.`);
}

// Returns most of a second after the browser can draw again.
async function restartGraphics(meanwhile = async () => {}) {
  await inPage(() => {
    const canvas = document.querySelector("#balcony");
    window.restored = new Promise(resolve => canvas.addEventListener("contextrestored", resolve));
  });
  await send("Browser.crashGpuProcess");
  await meanwhile();
  await inPage(() => window.restored.then(() => new Promise(resolve => setTimeout(resolve, 900))));
}

async function growADay(meanwhile = async () => {}) {
  await inPage(() => {
    window.isTimePassing = true;
    document.querySelector(".daybar .primary").click();
  });
  await meanwhile();
  await until(() => document.body.innerText.includes("Grow a day"));
  await sleep(1000);
  await inPage(() => window.isTimePassing = false);
}

const savedGarden = () => inPage(() => localStorage.getItem("garden"));

// A page that's opened afresh shows how the picture should look.
async function expectAsIfReloaded(when) {
  const seen = await look();
  await reload();
  expectAlike(seen, await look(), when);
}

async function restartBetweenDays() {
  const save = playedFor(5);
  await open(save);
  const before = await look();
  await restartGraphics();
  expectAlike(await look(), before, "A second after a restart");
  assert.equal(await savedGarden(), save);
  await growADay();
  await expectAsIfReloaded("On the next morning");
}

// Whatever the page is doing, it has to keep nothing that a restart wipes.
const otherMoments = {
  "Twice running": async () => {
    await restartGraphics();
    await restartGraphics();
  },
  "At night": () => growADay(async () => {
    await until(() => document.querySelector("progress").value % 420 > 310);
    await restartGraphics();
  }),
  "As the window is resized": () => restartGraphics(() => resize(320)),
  "Behind another tab": async () => {
    await send("Target.createTarget", { url: "about:blank" });
    await until(() => document.hidden);
    await restartGraphics(async () => {
      await sleep(1000);
      await send("Target.activateTarget", { targetId });
    });
  },
};

try {
  await resize(340);
  const save = playedFor(2);
  for (const [moment, restart] of Object.entries(otherMoments)) {
    await open(save);
    await restart();
    await expectAsIfReloaded(moment);
  }

  await restartBetweenDays();
} finally {
  send("Browser.close");
  await once(chromium, "exit");
  server.close();
  fs.rmSync(profile, { recursive: true, force: true, maxRetries: 5 });
}
