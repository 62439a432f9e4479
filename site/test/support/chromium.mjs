// Opens the built site in Chromium, for what a page test can't do: change the browser's own
// settings, and read the colors that it draws. Scripts get the site's folder in SITE.
import { spawn } from "node:child_process";
import { once } from "node:events";
import { mkdir, mkdtemp, readFile, rm, writeFile } from "node:fs/promises";
import { createServer } from "node:http";
import { tmpdir } from "node:os";
import { join } from "node:path";

// Runs `steps` on a tab of a new browser, whose profile has these preferences.
export async function withTab(preferences, steps) {
  const profile = await mkdtemp(join(tmpdir(), "mud-"));
  await mkdir(join(profile, "Default"));
  await writeFile(join(profile, "Default", "Preferences"), JSON.stringify(preferences));
  const server = await serveSite();
  const browser = spawn(
    process.env.CHROME_PATH || "chromium",
    ["--headless", "--no-sandbox", "--remote-debugging-pipe", `--user-data-dir=${profile}`],
    { stdio: ["ignore", "ignore", "ignore", "pipe", "pipe"], timeout: 300_000 },
  );

  const exited = once(browser, "exit");
  const send = connect(browser);
  try {
    const { targetId } = await send("Target.createTarget", { url: "about:blank" });
    const { sessionId } = await send("Target.attachToTarget", { targetId, flatten: true });
    const address = `http://127.0.0.1:${server.address().port}/`;
    const tab = new Tab(address, (method, params) => send(method, params, sessionId));
    await tab.setColorScheme("light");
    await tab.resize(1280, 720);
    await tab.load();
    await steps(tab);
  } finally {
    send("Browser.close").catch(() => {});
    await exited;
    server.close();
    await rm(profile, { recursive: true, maxRetries: 5 });
  }
}

async function serveSite() {
  const server = createServer(async (request, response) => {
    const { pathname } = new URL(request.url, "http://127.0.0.1");
    const file = join(process.env.SITE, pathname === "/" ? "index.html" : pathname);
    const type = file.endsWith(".js") ? "text/javascript" : "text/html";
    const body = await readFile(file).catch(() => undefined);
    response.writeHead(body ? 200 : 404, { "content-type": type }).end(body);
  });

  await once(server.listen(0, "127.0.0.1"), "listening");
  return server;
}

// The DevTools protocol, in which each message is JSON followed by a zero byte.
function connect(browser) {
  const waiting = new Map();
  let lastId = 0;
  let unread = "";
  browser.stdio[4].setEncoding("utf8").on("data", (chunk) => {
    const messages = (unread + chunk).split("\0");
    unread = messages.pop();
    for (const message of messages.map((text) => JSON.parse(text))) {
      waiting.get(message.id)?.(message);
      waiting.delete(message.id);
    }
  });

  browser.on("exit", () => waiting.forEach((answer) => answer({ error: "Chromium has gone" })));
  return async (method, params, sessionId) => {
    const id = ++lastId;
    browser.stdio[3].write(JSON.stringify({ id, method, params, sessionId }) + "\0");
    const { result, error } = await new Promise((answer) => waiting.set(id, answer));
    if (error) throw new Error(`${method}: ${JSON.stringify(error)}`);
    return result;
  };
}

function findButton(label) {
  const buttons = [...document.querySelectorAll("button")];
  const button = buttons.find((it) => (it.ariaLabel ?? it.textContent.trim()) === label);
  if (!button) throw new Error(`there's no button "${label}"`);
  return button;
}

class Tab {
  constructor(address, send) {
    this.address = address;
    this.send = send;
  }

  // Calls a function in the page, and gives its result.
  async run(code, ...values) {
    const { result, exceptionDetails } = await this.send("Runtime.evaluate", {
      expression: `(${code})(...${JSON.stringify(values)})`,
      awaitPromise: true,
      returnByValue: true,
    });

    if (exceptionDetails) throw new Error(exceptionDetails.exception.description);
    return result.value;
  }

  // The same, for a function that's first given the button with this label.
  runOn(label, code, ...values) {
    const onButton = `(label, ...rest) => (${code})((${findButton})(label), ...rest)`;
    return this.run(onButton, label, ...values);
  }

  async load() {
    await this.send("Page.navigate", { url: this.address });
    await this.run(async () => {
      while (!document.querySelector("main")) await new Promise(requestAnimationFrame);
    });
  }

  // Opens a game of flood 1 in which these moves have been made already.
  async resumeAfter(moves) {
    const save = JSON.stringify({ seed: 1, moves, has_begun: true });
    await this.run((text) => localStorage.setItem("season", text), save);
    await this.load();
  }

  async resize(width, height) {
    const metrics = { width, height, deviceScaleFactor: 1, mobile: false };
    await this.send("Emulation.setDeviceMetricsOverride", metrics);
    await this.run(async ({ width, height }) => {
      while (innerWidth !== width || innerHeight !== height) {
        await new Promise(requestAnimationFrame);
      }
    }, metrics);
  }

  // Motion is always reduced, so that nothing is measured partway through an animation.
  async setColorScheme(scheme) {
    await this.send("Emulation.setEmulatedMedia", {
      features: [
        { name: "prefers-color-scheme", value: scheme },
        { name: "prefers-reduced-motion", value: "reduce" },
      ],
    });
  }

  async pointAt(point) {
    await this.send("Input.dispatchMouseEvent", { type: "mouseMoved", ...point });
  }

  // Scrolls to the button with this label and moves the pointer onto it. It fails if it's covered.
  async hover(label) {
    const point = await this.runOn(label, (button) => {
      button.scrollIntoView({ block: "center" });
      const box = button.getBoundingClientRect();
      const [x, y] = [box.x + box.width / 2, box.y + box.height / 2];
      return button.contains(document.elementFromPoint(x, y)) && { x, y };
    });

    if (!point) throw new Error(`"${label}" is covered`);
    await this.pointAt(point);
    return point;
  }

  async click(label) {
    const press = { ...(await this.hover(label)), button: "left", clickCount: 1 };
    for (const type of ["mousePressed", "mouseReleased"]) {
      await this.send("Input.dispatchMouseEvent", { type, ...press });
    }

    await this.run(() => new Promise(requestAnimationFrame));
  }
}
