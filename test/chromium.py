"""Drives the built page in Chromium over its DevTools pipe, for what a page test can't set up."""
import contextlib, functools, http.server, json, os, shutil, signal, subprocess, sys, tempfile
import threading

# The page gets a frame, and its clock moves, only when the script says so. So a stare is quick, and
# a picture keeps still.
FRAMES = """
let waiting = [], now = 0
requestAnimationFrame = callback => waiting.push(callback)
performance.now = () => now
async function frame() {
  now += 250
  for (const callback of waiting.splice(0)) callback(now)
  await new Promise(resolve => setTimeout(resolve, 10))
}
"""

# A round of six matches, in which a thumb slipped on Blue.
SLIP = """
const rgb = color => ({red: color >> 16, green: color >> 8 & 255, blue: color & 255})
localStorage.notebook = JSON.stringify({matches: [
  [0xff8386, 0x79bbbf, 4000], [0x5ecb43, 0xc89cd2, 5000], [0x7daeff, 0xd999ac, 14000],
  [0xe1a102, 0x94afdb, 6000], [0x05c5cd, 0xd0a09f, 12000], [0xe47dfb, 0x90bc86, 13000],
].map(([color, ghost, fade_ms]) => ({stared_at: rgb(color), ghost: rgb(ghost), fade_ms}))})
"""


class Files(http.server.SimpleHTTPRequestHandler):
    def log_message(self, *_):
        pass


class Tab:
    def __init__(self, browser, address, setup=""):
        self.browser, self.unread, self.last_id, self.session = browser, b"", 0, {}
        target = self.call("Target.createTarget", url="about:blank")
        self.session = self.call("Target.attachToTarget", flatten=True, **target)
        self.call("Page.enable")
        self.call("Page.addScriptToEvaluateOnNewDocument", source=FRAMES + setup)
        self.call("Page.navigate", url=address)

    def call(self, method, **params):
        self.last_id += 1
        request = {"id": self.last_id, "method": method, "params": params, **self.session}
        self.browser.stdin.write(json.dumps(request).encode() + b"\0")
        self.browser.stdin.flush()
        while True:
            while b"\0" not in self.unread:
                self.unread += self.browser.stdout.read1() or sys.exit("Chromium has gone")
            line, self.unread = self.unread.split(b"\0", 1)
            reply = json.loads(line)
            if reply.get("id") == self.last_id:
                return reply["result"] if "result" in reply else sys.exit(f"{method}: {reply}")

    def run(self, code):
        reply = self.call("Runtime.evaluate", expression=code, awaitPromise=True)
        return sys.exit(f"{code}: {reply}") if "exceptionDetails" in reply else reply["result"]

    def heading(self):
        return self.run("document.querySelector('h1')?.textContent ?? ''")["value"]

    def reach(self, title):
        """Waits for a screen to come, and then until it takes answers."""
        while title not in self.heading():
            self.run("window.frame?.()")
        self.wait(1)

    def wait(self, seconds):
        for _ in range(4 * seconds):
            self.run("frame()")

    def click(self, label):
        self.run(f"""[...document.querySelectorAll('button')]
          .find(it => it.textContent.includes({json.dumps(label)})).click()""")

    def press(self, key):
        for kind in ["keyDown", "keyUp"]:
            text = {"text": key} if kind == "keyDown" and len(key) == 1 else {}
            self.call("Input.dispatchKeyEvent", type=kind, key=key, **text)

    def resize(self, width, height):
        size = {"width": width, "height": height, "deviceScaleFactor": 1, "mobile": False}
        self.call("Emulation.setDeviceMetricsOverride", **size)

    def spot(self, selector, across=0.5, down=0.5):
        """The pixel at a fraction of an element's width and height."""
        element = f"document.querySelector({json.dumps(selector)})"
        box = json.loads(self.run(f"JSON.stringify({element}.getBoundingClientRect())")["value"])
        return {"x": box["x"] + across * box["width"], "y": box["y"] + down * box["height"]}

    def color(self, canvas, across, down):
        """A canvas's color at a fraction of its width and height."""
        pixel = self.run(f"""{{
          const it = document.querySelector({json.dumps(canvas)})
          const [x, y] = [it.width * {across}, it.height * {down}]
          it.getContext('2d').getImageData(x, y, 1, 1).data.join()
        }}""")
        return "#" + bytes(map(int, pixel["value"].split(",")))[:3].hex()

    def saved_ghosts(self):
        notebook = json.loads(self.run("localStorage.notebook ?? '{}'")["value"])
        code = "#{red:02x}{green:02x}{blue:02x}"
        return [code.format(**match["ghost"]) for match in notebook.get("matches", [])]


class Mouse:
    BITS = {"left": 1, "right": 2, "middle": 4}

    def __init__(self, tab, spot):
        self.tab, self.buttons, self.spot = tab, 0, spot

    def toggle(self, button, click_count=1):
        self.buttons ^= self.BITS[button]
        kind = "mousePressed" if self.buttons & self.BITS[button] else "mouseReleased"
        self.send(kind, button=button, clickCount=click_count)

    def move(self, spot):
        self.spot = spot
        down = [button for button, bit in self.BITS.items() if self.buttons & bit]
        self.send("mouseMoved", button=down[0] if down else "none")

    def move_by(self, right, down):
        self.move({"x": self.spot["x"] + right, "y": self.spot["y"] + down})

    def send(self, kind, **details):
        details |= {"type": kind, "buttons": self.buttons, **self.spot}
        self.tab.call("Input.dispatchMouseEvent", **details)


@contextlib.contextmanager
def tabs():
    """Gives a function that opens the page in a new tab, after any script that it's passed."""
    signal.signal(signal.SIGALRM, lambda *_: sys.exit("The page never got to the next screen."))
    signal.alarm(240)
    names = [os.environ.get("CHROME_PATH"), os.environ.get("CHROME"), "chromium", "google-chrome"]
    chromium = next(filter(shutil.which, filter(None, names)), None) or sys.exit("No Chromium")
    files = functools.partial(Files, directory=os.environ["SITE"])
    server = http.server.ThreadingHTTPServer(("127.0.0.1", 0), files)
    threading.Thread(target=server.serve_forever, daemon=True).start()

    with tempfile.TemporaryDirectory(ignore_cleanup_errors=True) as profile:
        # Chromium talks on descriptors 3 and 4, and quits when they close. As root, it can't
        # start its sandbox.
        command = ["sh", "-c", 'exec "$@" 3<&0 4>&1 </dev/null >/dev/null 2>&1', "sh", chromium]
        command += ["--headless", "--remote-debugging-pipe", f"--user-data-dir={profile}"]
        command += ["--window-size=1280,900", "--disable-gpu-process-crash-limit"]
        command += ["--no-sandbox"] if os.geteuid() == 0 else []
        with subprocess.Popen(command, stdin=subprocess.PIPE, stdout=subprocess.PIPE) as browser:
            yield functools.partial(Tab, browser, f"http://127.0.0.1:{server.server_port}/")
