// Drives the built page in Chromium, for what a page test can't show: sheets of paper, real time,
// and books of several megabytes.
import { spawn } from "node:child_process";
import { once } from "node:events";
import { mkdtempSync, readFileSync, rmSync } from "node:fs";
import { createServer } from "node:http";
import { tmpdir } from "node:os";
import { extname, join } from "node:path";
import { setTimeout as sleep } from "node:timers/promises";

const bookKey = JSON.stringify("stet-account/:unsent/book");
const types = { ".html": "text/html", ".js": "text/javascript", ".svg": "image/svg+xml" };

// Gives `steps` the page in a fresh browser, which is closed afterward.
export async function withPage(steps) {
  const server = createServer(serveFile).listen(0, "127.0.0.1");
  await once(server, "listening");
  const profile = mkdtempSync(join(tmpdir(), "cocoa-"));
  const flags = ["--headless", "--remote-debugging-pipe", `--user-data-dir=${profile}`];
  if (process.getuid() === 0) flags.push("--no-sandbox"); // Chromium has none for root.
  const chromium = spawn(process.env.CHROME_PATH ?? process.env.CHROME ?? "chromium", flags, {
    stdio: ["ignore", "ignore", "ignore", "pipe", "pipe"],
  });

  const send = connect(chromium);
  try {
    const { targetId } = await send("Target.createTarget", { url: "about:blank" });
    const { sessionId } = await send("Target.attachToTarget", { targetId, flatten: true });
    const address = `http://127.0.0.1:${server.address().port}/`;
    const page = new Page((method, params) => send(method, params, sessionId), address);
    await page.send("Emulation.setDeviceMetricsOverride", {
      width: 1440, height: 900, deviceScaleFactor: 1, mobile: false,
    });
    await page.reload();
    await steps(page);
  } finally {
    send("Browser.close");
    await once(chromium, "exit");
    server.close();
    rmSync(profile, { recursive: true, force: true, maxRetries: 10 });
  }
}

function serveFile(request, response) {
  const path = request.url === "/" ? "index.html" : request.url;
  try {
    const body = readFileSync(join(process.env.SITE, path));
    response.writeHead(200, { "content-type": types[extname(path)] ?? "text/plain" }).end(body);
  } catch {
    response.writeHead(404).end();
  }
}

// Returns a function that makes one call of the DevTools protocol.
function connect(chromium) {
  const waiting = new Map();
  let count = 0, partial = "";
  chromium.stdio[4].setEncoding("utf8").on("data", chunk => {
    const whole = (partial + chunk).split("\0");
    partial = whole.pop();
    for (const reply of whole.map(text => JSON.parse(text))) waiting.get(reply.id)?.(reply);
  });

  return (method, params, sessionId) => new Promise((done, fail) => {
    const id = ++count;
    waiting.set(id, reply => reply.error ? fail(Error(reply.error.message)) : done(reply.result));
    chromium.stdio[3].write(`${JSON.stringify({ id, method, params, sessionId })}\0`);
  });
}

class Page {
  constructor(send, address) { Object.assign(this, { send, address, loads: 0 }); }

  async run(expression) {
    const reply = await this.send("Runtime.evaluate", {
      expression, awaitPromise: true, returnByValue: true,
    });

    if (reply.exceptionDetails) throw Error(reply.exceptionDetails.exception.description);
    return reply.result.value;
  }

  async until(condition) {
    const deadline = Date.now() + 30_000;
    while (!await this.run(`!!(${condition})`).catch(() => false)) {
      if (Date.now() > deadline) throw Error(`Gave up waiting for ${condition}`);
      await sleep(20);
    }
  }

  drawn() { return this.run("new Promise(done => requestAnimationFrame(() => setTimeout(done)))"); }

  async reload() {
    this.loads += 1;
    await this.run("window.isOld = true");
    await this.send("Page.navigate", { url: this.address });
    await this.until(`!window.isOld && document.querySelector(".tally")`);
    await this.drawn();
  }

  // How many seconds the page's own thread works during `step`. A busy machine adds little to that.
  async secondsOf(step) {
    const worked = async () => {
      const { metrics } = await this.send("Performance.getMetrics");
      return metrics.find(metric => metric.name === "ThreadTime").value;
    };

    await this.send("Performance.enable");
    const [before, loads] = [await worked(), this.loads];
    await step();
    return await worked() - (this.loads === loads ? before : 0); // A reload starts the count again.
  }

  savedText() { return this.run(`localStorage.getItem(${bookKey})`); }

  store(text) { return this.run(`localStorage.setItem(${bookKey}, ${JSON.stringify(text)})`); }

  async open(text) {
    await this.store(text);
    await this.reload();
  }

  texts(selector) {
    return this.run(`${all(selector)}.map(it => it.innerText.replace(/\\s+/g, " ").trim())`);
  }

  // Clicks the first match, or with a `name`, the first that's called that.
  async click(selector, name) {
    const found = `${all(selector)}.find(it => it.checkVisibility()`
      + (name ? `&& (it.ariaLabel ?? it.innerText).trim() === ${JSON.stringify(name)})` : ")");
    await this.until(found);
    await this.run(`${found}.click()`);
    await this.drawn();
  }

  press(name) { return this.click("button", name); }

  type(label, text) {
    return this.run(`{
      const field = ${all("label")}.find(it => it.innerText.trim() === ${JSON.stringify(label)}).control;
      field.value = ${JSON.stringify(text)};
      field.dispatchEvent(new Event("input", { bubbles: true }));
    }`);
  }

  // The paper is A4 unless `options` say otherwise.
  async print(options = {}) {
    const { data } = await this.send("Page.printToPDF", {
      paperWidth: 8.27, paperHeight: 11.69, ...options,
    });

    return Buffer.from(data, "base64");
  }

  chooseFile(selector, text) {
    return this.run(`{
      const [field] = ${all(selector)}, chosen = new DataTransfer();
      chosen.items.add(new File([${JSON.stringify(text)}], "chosen"));
      field.files = chosen.files;
      field.dispatchEvent(new Event("change", { bubbles: true }));
    }`);
  }
}

function all(selector) { return `[...document.querySelectorAll(${JSON.stringify(selector)})]`; }
