// A phone for the scripts: Chromium with a touch screen, showing the built site. A spot is [x, y] in
// pixels of the screen, whatever the zoom.
import { spawn } from "node:child_process";
import { once } from "node:events";
import { mkdtemp, readFile, rm } from "node:fs/promises";
import { createServer } from "node:http";
import { tmpdir } from "node:os";
import { extname, join } from "node:path";
import { setTimeout as sleep } from "node:timers/promises";

const types = { ".html": "text/html", ".js": "text/javascript", ".css": "text/css", ".svg": "image/svg+xml" };

async function serve(site) {
  const server = createServer(async (request, response) => {
    const path = request.url === "/" ? "index.html" : request.url;
    const body = await readFile(join(site, path)).catch(() => null);
    response.writeHead(body ? 200 : 404, { "content-type": types[extname(path)] ?? "text/plain" });
    response.end(body);
  });
  await once(server.listen(0, "127.0.0.1"), "listening");
  return server;
}

// Returns a function that sends Chromium a command of its debugging protocol, and awaits the answer.
function connect(chromium) {
  const waiting = [];
  let unread = "";
  chromium.stdio[4].setEncoding("utf8").on("data", text => {
    const messages = (unread + text).split("\0");
    unread = messages.pop();
    for (const { id, result, error } of messages.map(message => JSON.parse(message))) {
      if (error) waiting[id].reject(new Error(error.message));
      else waiting[id]?.resolve(result);
    }
  });
  return (method, params, sessionId) => new Promise((resolve, reject) => {
    const id = waiting.push({ resolve, reject }) - 1;
    chromium.stdio[3].write(JSON.stringify({ id, method, params, sessionId }) + "\0");
  });
}

export async function openPhone(site) {
  const server = await serve(site);
  const profile = await mkdtemp(join(tmpdir(), "flock-"));
  const chromium = spawn(
    process.env.CHROME ?? process.env.CHROME_PATH ?? "chromium",
    ["--headless", "--no-sandbox", "--mute-audio", "--remote-debugging-pipe", `--user-data-dir=${profile}`],
    { stdio: ["ignore", "ignore", "ignore", "pipe", "pipe"], timeout: 300_000 },
  );
  const tell = connect(chromium);
  const { targetId } = await tell("Target.createTarget", { url: "about:blank" });
  const { sessionId } = await tell("Target.attachToTarget", { targetId, flatten: true });
  const send = (method, params) => tell(method, params, sessionId);

  // Runs a function in the page.
  async function ask(question, ...values) {
    const expression = `(${question})(...${JSON.stringify(values)})`;
    const answer = await send("Runtime.evaluate", { expression, awaitPromise: true, returnByValue: true });
    if (answer.exceptionDetails) throw new Error(answer.result.description);
    return answer.result.value;
  }

  const nextFrame = () => ask(() => new Promise(requestAnimationFrame));
  const zoom = () => ask(() => visualViewport.scale);

  async function touch(type, spots) {
    const scale = await zoom();
    const touchPoints = spots.map(([x, y], id) => ({ x: x / scale, y: y / scale, id }));
    await send("Input.dispatchTouchEvent", { type, touchPoints });
    await nextFrame();
  }

  // Waits for a button, and presses it if asked to, wherever it is.
  async function waitFor(label, isToPress = false) {
    const find = (label, isToPress) => {
      const button = [...document.querySelectorAll("button")]
        .findLast(button => (button.ariaLabel ?? button.textContent) === label);
      if (isToPress) button?.click();
      return button !== undefined;
    };
    for (let tries = 0; !(await ask(find, label, isToPress)); tries++) {
      if (tries === 600) throw new Error(`"${label}" never came`);
      await sleep(100);
    }
    await nextFrame();
  }

  return {
    zoom,
    touch,
    waitFor,
    press: label => waitFor(label, true),
    texts: selector => ask(selector => [...document.querySelectorAll(selector)].map(it => it.textContent), selector),

    resize: (width, height) =>
      send("Emulation.setDeviceMetricsOverride", { width, height, deviceScaleFactor: 1, mobile: true }),

    async visit(width, height) {
      await this.resize(width, height);
      await send("Emulation.setTouchEmulationEnabled", { enabled: true, maxTouchPoints: 5 });
      await send("Page.navigate", { url: `http://127.0.0.1:${server.address().port}/` });
      await waitFor("Breathe in");
    },

    // Lands two fingers in turn, and moves them until they're `times` as far apart. The first slides
    // `head` pixels to its spot before the second lands.
    async pinch(first, second, times, head = 0) {
      await touch("touchStart", [[first[0], first[1] - head]]);
      if (head > 0) await touch("touchMove", [first]);
      await touch("touchStart", [first, second]);
      const middle = first.map((value, axis) => (value + second[axis]) / 2);
      for (let step = 1; step <= 8; step++) {
        const spread = 1 + ((times - 1) * step) / 8;
        const moved = spot => spot.map((value, axis) => middle[axis] + (value - middle[axis]) * spread);
        await touch("touchMove", [moved(first), moved(second)]);
      }
    },

    lift: () => touch("touchEnd", []),

    middleOf: selector => ask(selector => {
      const { offsetLeft, offsetTop, scale } = visualViewport;
      const { x, y, width, height } = document.querySelector(selector).getBoundingClientRect();
      return [(x + width / 2 - offsetLeft) * scale, (y + height / 2 - offsetTop) * scale];
    }, selector),

    // Some spots where the sea shows, from the nearest to `spot` to the farthest.
    seaAround: spot => ask(([x, y]) => {
      const { offsetLeft, offsetTop, width, height, scale } = visualViewport;
      const parts = [0.1, 0.3, 0.5, 0.7, 0.9];
      return parts.flatMap(across => parts.map(down => [across * width, down * height]))
        .filter(([x, y]) => document.elementFromPoint(offsetLeft + x, offsetTop + y).id === "sea")
        .map(spot => spot.map(value => value * scale))
        .sort((a, b) => Math.hypot(a[0] - x, a[1] - y) - Math.hypot(b[0] - x, b[1] - y));
    }, spot),

    // The text of each match that isn't wholly on the screen.
    outOfView: selector => ask(selector => {
      const { offsetLeft, offsetTop, width, height } = visualViewport;
      return [...document.querySelectorAll(selector)].filter(element => {
        const { left, top, right, bottom } = element.getBoundingClientRect();
        return left < offsetLeft || top < offsetTop || right > offsetLeft + width || bottom > offsetTop + height;
      }).map(element => element.textContent);
    }, selector),

    async close() {
      server.close();
      await Promise.all([once(chromium, "exit"), tell("Browser.close")]);
      await rm(profile, { recursive: true, force: true, maxRetries: 5 });
    },
  };
}
