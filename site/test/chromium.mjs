// Opens the built site in Chromium, for what a page test can't set up.
import { spawn } from "node:child_process";
import { once } from "node:events";
import { mkdtemp, readFile, rm } from "node:fs/promises";
import { createServer } from "node:http";
import { tmpdir } from "node:os";
import { extname, join } from "node:path";

const contentTypes = { ".html": "text/html", ".js": "text/javascript", ".css": "text/css" };

const flags = [
  "--headless",
  "--remote-debugging-pipe",
  "--enable-unsafe-webgpu",
  "--enable-features=Vulkan",
  "--use-webgpu-adapter=swiftshader",
  "--use-vulkan=swiftshader",
  "--use-angle=swiftshader",
  ...(process.getuid?.() === 0 ? ["--no-sandbox"] : []), // It won't start as root otherwise.
];

async function serve(folder) {
  const server = createServer(async (request, response) => {
    const file = join(folder, request.url === "/" ? "index.html" : request.url);
    const body = await readFile(file).catch(() => null);
    response.writeHead(body ? 200 : 404, { "content-type": contentTypes[extname(file)] ?? "" });
    response.end(body);
  });
  await once(server.listen(0, "127.0.0.1"), "listening");
  return server;
}

// Returns a function that sends a DevTools command, and waits for its result.
function connect(chromium) {
  const waiting = new Map();
  let unread = "";
  chromium.stdio[4].setEncoding("utf8").on("data", text => {
    const messages = (unread + text).split("\0");
    unread = messages.pop();
    for (const message of messages.map(json => JSON.parse(json))) waiting.get(message.id)?.(message);
  });
  return async (method, params, sessionId) => {
    const id = waiting.size + 1;
    chromium.stdio[3].write(JSON.stringify({ id, method, params, sessionId }) + "\0");
    const { result, error } = await new Promise(resolve => waiting.set(id, resolve));
    if (error) throw new Error(`${method}: ${error.message}`);
    return result;
  };
}

// This runs in the page. A frame is a tenth of a second, and only comes when it's asked for.
// It lasts until the page tries to draw, which is skipped since a software GPU is slow.
function takeOverFrames() {
  let time = 0, waiting = [], hasDrawn;
  window.requestAnimationFrame = callback => waiting.push(callback);
  window.passFrames = async count => {
    for (; count > 0; count--) {
      time += 100;
      hasDrawn = false;
      while (!hasDrawn) {
        for (const callback of waiting.splice(0)) callback(time);
        await new Promise(resolve => setTimeout(resolve));
      }
    }
  };
  GPURenderPassEncoder.prototype.draw = GPURenderPassEncoder.prototype.drawIndexed = () => { hasDrawn = true; };
}

export async function withTab(test) {
  const server = await serve(process.env.SITE);
  const profile = await mkdtemp(join(tmpdir(), "left-hand-down-"));
  const chromium = spawn(process.env.CHROME_PATH ?? "chromium", [...flags, `--user-data-dir=${profile}`], {
    stdio: ["ignore", "ignore", "ignore", "pipe", "pipe"],
  });
  const command = connect(chromium);
  const { targetId } = await command("Target.createTarget", { url: "about:blank" });
  const { sessionId } = await command("Target.attachToTarget", { targetId, flatten: true });
  const send = (method, params) => command(method, params, sessionId);

  const tab = {
    // Calls a function in the page.
    async run(code, ...parameters) {
      const expression = `(${code})(...${JSON.stringify(parameters)})`;
      const { result, exceptionDetails } = await send("Runtime.evaluate", { expression, awaitPromise: true, returnByValue: true });
      if (exceptionDetails) throw new Error(result.description);
      return result.value;
    },
    async visit() {
      await send("Page.navigate", { url: `http://127.0.0.1:${server.address().port}/` });
      while (!(await tab.run(() => document.querySelector(".sign") !== null)));
      await tab.passFrames(2);
    },
    passFrames: count => tab.run(count => passFrames(count), count),
    async holdKey(key, frames = 0) {
      await send("Input.dispatchKeyEvent", { type: "keyDown", key, code: key });
      await tab.passFrames(frames);
      await send("Input.dispatchKeyEvent", { type: "keyUp", key, code: key });
    },
    async dragSideways(selector, pixels) {
      const { x, y } = await tab.run(selector => {
        const box = document.querySelector(selector).getBoundingClientRect();
        return { x: Math.round(box.x + box.width / 2), y: Math.round(box.y + box.height / 2) };
      }, selector);
      for (const [type, moved] of [["mousePressed", 0], ["mouseMoved", pixels], ["mouseReleased", pixels]]) {
        await send("Input.dispatchMouseEvent", { type, x: x + moved, y, button: "left" });
      }
    },
    // `fontSize` is the one in the browser's settings.
    async setDevice({ width, height, fontSize, hasTouch }) {
      await send("Emulation.setDeviceMetricsOverride", { width, height, deviceScaleFactor: 1, mobile: false });
      await send("Emulation.setTouchEmulationEnabled", { enabled: hasTouch });
      await send("Page.setFontSizes", { fontSizes: { standard: fontSize } });
    },
  };

  try {
    await send("Page.enable");
    await send("Page.addScriptToEvaluateOnNewDocument", { source: `(${takeOverFrames})()` });
    await test(tab);
  } finally {
    command("Browser.close");
    await once(chromium, "exit");
    server.close();
    await rm(profile, { recursive: true, maxRetries: 5 });
  }
}
