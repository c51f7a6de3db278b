// Serves the built site on the loopback address, and drives Chromium by its DevTools protocol.
import { spawn } from "node:child_process";
import { EventEmitter, once } from "node:events";
import { mkdtemp, readFile, rm } from "node:fs/promises";
import { createServer } from "node:http";
import { tmpdir } from "node:os";
import { extname, join } from "node:path";

const types = { ".html": "text/html", ".js": "text/javascript", ".svg": "image/svg+xml" };

async function serve(request, response) {
  const { pathname } = new URL(request.url, "http://127.0.0.1");
  const file = join(process.env.SITE, pathname === "/" ? "index.html" : pathname);
  const body = await readFile(file).catch(() => null);
  response.writeHead(body ? 200 : 404, { "content-type": types[extname(file)] ?? "text/plain" });
  response.end(body);
}

export async function withChromium(use) {
  const server = createServer(serve).listen(0, "127.0.0.1");
  await once(server, "listening");
  const profile = await mkdtemp(join(tmpdir(), "chromium-"));
  const flags = ["--headless", "--remote-debugging-pipe", `--user-data-dir=${profile}`];

  // Chromium's sandbox doesn't start for root.
  if (process.getuid() === 0) flags.push("--no-sandbox");
  const stdio = ["ignore", "ignore", "ignore", "pipe", "pipe"];
  const browser = spawn(process.env.CHROME_PATH ?? "chromium", flags, { stdio, timeout: 300_000 });
  const closed = once(browser, "close").then(() => server.close());

  // A reply is heard by its command's id, and an event by its name.
  const heard = new EventEmitter();
  let unread = "";
  browser.stdio[4].setEncoding("utf8").on("data", (text) => {
    const messages = (unread + text).split("\0");
    unread = messages.pop();
    for (const message of messages.map((it) => JSON.parse(it))) {
      heard.emit(`${message.id ?? message.method}`, message);
    }
  });

  let lastId = 0;
  async function command(method, params, sessionId) {
    const id = ++lastId;
    browser.stdio[3].write(JSON.stringify({ id, method, params, sessionId }) + "\0");
    const [{ error, result }] = await once(heard, `${id}`);
    if (error) throw Error(`${method}: ${error.message}`);
    return result;
  }

  // Opens the page in a tab with empty storage. `media` has values for the page's media queries.
  async function openTab(query, { width, height, media }) {
    const { browserContextId } = await command("Target.createBrowserContext");
    const { targetId } = await command("Target.createTarget", { url: "about:blank", browserContextId });
    const { sessionId } = await command("Target.attachToTarget", { targetId, flatten: true });
    const send = (method, params) => command(method, params, sessionId);
    const features = Object.entries(media).map(([name, value]) => ({ name, value }));
    await send("Emulation.setEmulatedMedia", { features });
    await send("Emulation.setDeviceMetricsOverride", { width, height, deviceScaleFactor: 1, mobile: false });
    await send("Page.enable");
    const url = `http://127.0.0.1:${server.address().port}/?${query}`;
    await Promise.all([once(heard, "Page.loadEventFired"), send("Page.navigate", { url })]);

    return {
      screenshot: async () => (await send("Page.captureScreenshot")).data,

      // Calls a function in the page.
      async run(code, ...values) {
        const expression = `(${code})(...${JSON.stringify(values)})`;
        const reply = await send("Runtime.evaluate", { expression, awaitPromise: true, returnByValue: true });
        if (reply.exceptionDetails) throw Error(reply.exceptionDetails.exception.description);
        return reply.result.value;
      },
    };
  }

  try {
    await use(openTab);
  } finally {
    command("Browser.close");
    await closed;
    await rm(profile, { recursive: true, force: true, maxRetries: 5 });
  }
}
