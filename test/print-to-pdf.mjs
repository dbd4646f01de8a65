#!/usr/bin/env node
// Prints a large school, and one class on every paper, from the built site, and checks the PDF's
// pages. Page tests don't split a printout into sheets, and one stray page would put every later
// back behind the wrong front.
import assert from "node:assert/strict";
import { spawn } from "node:child_process";
import { once } from "node:events";
import { mkdtemp, readFile, rm } from "node:fs/promises";
import { createServer } from "node:http";
import { tmpdir } from "node:os";
import { join } from "node:path";

// 900 children on two trips, and 30 dividers, make 1,830 cards.
const ids = Array.from({ length: 30 }, (_, at) => at + 1);
const school = {
  classes: ids.map(id => ({ id, name: `Room ${id}`, list: ids.map(n => `Sam Lee${n}`).join("\n") })),
  trips: [31, 32].map(id => ({
    id,
    title: `Trip ${id}`,
    front: "# {trip}\n" + "{child} is invited, and should bring a coat and a lunch. ".repeat(5),
    back: "[ ] {child} may go.\nSigned ___",
    class_ids: ids,
  })),
  next_id: 33,
};

// The slips are 95 by 85 mm, and each size is in points.
const cases = [
  { setup: { paper: "a4" }, sheets: 305, size: [595, 842] },
  { setup: { paper: "letter", is_landscape: true }, sheets: 458, size: [792, 612] },
  ...[
    { setup: { paper: "a4", is_landscape: true }, sheets: 16, size: [842, 595] },
    { setup: { paper: "letter" }, sheets: 11, size: [612, 792] },
    { setup: { paper: "legal" }, sheets: 11, size: [612, 1008] },
    { setup: { paper: "legal", is_landscape: true }, sheets: 11, size: [1008, 612] },
    { setup: { paper: "a3" }, sheets: 8, size: [842, 1191] },
    { setup: { paper: "a3", is_landscape: true }, sheets: 6, size: [1191, 842] },
  ].map(small => ({ ...small, classes: school.classes.slice(0, 1) })),
];

// top-up-to-pdf.mjs asks for the large school alone, as a top-up in which every slip has changed.
const isTopUp = process.env.AS_TOP_UP === "yes";
if (isTopUp) cases.length = 1;

// class-piles-to-pdf.mjs asks for it with a pile for each class, whose 61 cards take 11 sheets.
if (process.env.WITH_CLASS_PILES === "yes") {
  cases.length = 0;
  cases.push({ setup: { paper: "a4", has_class_piles: true }, sheets: 330, size: [595, 842] });
}

function serveSite() {
  return createServer(async (request, response) => {
    const name = request.url === "/" ? "index.html" : request.url;
    response.setHeader("content-type", name.endsWith("js") ? "text/javascript" : "text/html");
    response.end(await readFile(join(process.env.SITE, name)).catch(() => ""));
  }).listen(0, "127.0.0.1");
}

// Returns a function that sends Chromium a DevTools command, and waits for its result.
function connect(chromium) {
  const waiting = [];
  let unread = "";
  chromium.stdio[4].setEncoding("utf8").on("data", chunk => {
    const messages = chunk.split("\0");
    messages[0] = unread + messages[0];
    unread = messages.pop();
    for (const message of messages.map(text => JSON.parse(text))) waiting[message.id]?.(message);
  });

  return async (method, params, sessionId) => {
    const id = waiting.length;
    chromium.stdio[3].write(JSON.stringify({ id, method, params, sessionId }) + "\0");
    const { result, error } = await new Promise(resolve => waiting.push(resolve));
    assert.equal(error ?? result.exceptionDetails, undefined);
    return result;
  };
}

// This runs in the page.
async function pressPrint(sheets, isTopUp) {
  const find = async (selector, text) => {
    for (let tries = 0; tries < 1200; tries++) {
      const all = [...document.querySelectorAll(selector)];
      const found = all.find(element => element.textContent.includes(text));
      if (found) return found;
      await new Promise(resolve => setTimeout(resolve, 50));
    }
    throw new Error(`Nothing says "${text}".`);
  };

  // A browser may read the page as soon as it's asked to print, so it all has to be there by then.
  const pagesAtEachPrint = [];
  window.print = () => pagesAtEachPrint.push(document.querySelectorAll(".page").length);
  (await find("[role=tab]", isTopUp ? "Top up" : "Print")).click();
  (await find("button", isTopUp ? "Print top-up 1" : `Print ${sheets} sheets`)).click();
  await find(".page", `sheet ${sheets} of ${sheets}`);
  await new Promise(resolve => requestAnimationFrame(() => setTimeout(resolve)));
  return pagesAtEachPrint;
}

async function printToPdf(send, { setup, sheets, classes = school.classes }) {
  const { targetId } = await send("Target.createTarget", { url: "about:blank" });
  const { sessionId } = await send("Target.attachToTarget", { targetId, flatten: true });
  const tab = (method, params) => send(method, params, sessionId);
  const saved = JSON.stringify(JSON.stringify({ ...school, classes, setup }));
  await tab("Page.enable");
  await tab("Page.addScriptToEvaluateOnNewDocument", { source: `localStorage.job = ${saved}` });
  if (isTopUp) {
    const source = `localStorage.printed = ${saved.replaceAll("a coat", "a hat")}`;
    await tab("Page.addScriptToEvaluateOnNewDocument", { source });
  }
  await tab("Page.navigate", { url: `http://127.0.0.1:${server.address().port}/` });
  const expression = `(${pressPrint})(${sheets}, ${isTopUp})`;
  const { result } = await tab("Runtime.evaluate", { expression, awaitPromise: true, returnByValue: true });
  assert.deepEqual(result.value, [2 * sheets]);
  const { data } = await tab("Page.printToPDF", { preferCSSPageSize: true });
  await send("Target.closeTarget", { targetId });
  return atob(data);
}

function checkPages(pdf, { sheets, size }) {
  const boxes = [...pdf.matchAll(/\/MediaBox \[0 0 ([\d.]+) ([\d.]+)\]/g)];
  assert.equal(boxes.length, 2 * sheets);
  for (const box of boxes) assert.deepEqual(box.slice(1).map(Math.round), size);
}

const server = serveSite();
const profile = await mkdtemp(join(tmpdir(), "slips-"));

// Chromium's sandbox won't start in a container, and it's shown nothing but this site.
const chromium = spawn(
  process.env.CHROME_PATH || "chromium",
  ["--headless", "--no-sandbox", "--remote-debugging-pipe", `--user-data-dir=${profile}`],
  { stdio: ["ignore", "ignore", "ignore", "pipe", "pipe"], timeout: 300_000 },
);
const exited = once(chromium, "exit").then(() => server.close());

try {
  const send = connect(chromium);
  for (const each of cases) checkPages(await printToPdf(send, each), each);
} finally {
  chromium.kill();
  await exited;
  await rm(profile, { recursive: true, force: true, maxRetries: 10 });
}
