"""Drives the built page in Chromium over its DevTools pipe, for what a page test can't set up."""
import contextlib, functools, http.server, json, os, shutil, signal, subprocess, sys, tempfile
import threading, time

import notebooks

# The page gets a frame, and its clock moves, only when the script says so. So a stare is quick, and
# a picture keeps still.
FRAMES = """
let waiting = [], now = 0
requestAnimationFrame = callback => waiting.push(callback)
performance.now = () => now
async function frame() {
  now += 250
  for (const callback of waiting.splice(0)) callback(now)
  await new Promise(resolve => setTimeout(resolve, 10))
}
"""

# This notes whether each menu would have opened, and then keeps it shut.
MENUS = """
let menus = []
addEventListener("contextmenu", event => {
  menus.push(event.defaultPrevented ? "refused" : "opened")
  event.preventDefault()
})
"""


class Files(http.server.SimpleHTTPRequestHandler):
    def log_message(self, *_):
        pass


class Tab:
    def __init__(self, browser, address, setup="", matches=()):
        self.browser, self.unread, self.last_id, self.session = browser, b"", 0, {}
        target = self.call("Target.createTarget", url="about:blank")
        self.session = self.call("Target.attachToTarget", flatten=True, **target)
        self.call("Page.enable")
        source = FRAMES + MENUS + (notebooks.saving(matches) if matches else "") + setup
        self.call("Page.addScriptToEvaluateOnNewDocument", source=source)
        self.call("Page.navigate", url=address)

    def call(self, method, **params):
        self.last_id += 1
        request = {"id": self.last_id, "method": method, "params": params, **self.session}
        self.browser.stdin.write(json.dumps(request).encode() + b"\0")
        self.browser.stdin.flush()
        while True:
            while b"\0" not in self.unread:
                self.unread += self.browser.stdout.read1() or sys.exit("Chromium has gone")
            line, self.unread = self.unread.split(b"\0", 1)
            reply = json.loads(line)
            if reply.get("id") == self.last_id:
                return reply["result"] if "result" in reply else sys.exit(f"{method}: {reply}")

    def run(self, code):
        reply = self.call("Runtime.evaluate", expression=code, awaitPromise=True)
        return sys.exit(f"{code}: {reply}") if "exceptionDetails" in reply else reply["result"]

    def reload(self):
        # Otherwise the old page's heading could be taken for the new one's.
        self.run("document.querySelector('h1').remove()")
        self.call("Page.reload")

    def heading(self):
        return self.run("document.querySelector('h1')?.textContent ?? ''")["value"]

    def words(self):
        """The stage's heading, and the advice or the reason under it."""
        advice = self.run("document.querySelector('footer p').textContent")["value"]
        return f"{self.heading()}. {advice}"

    def reach(self, title):
        """Waits for a screen to come, and then until it takes answers."""
        while title not in self.heading():
            self.run("window.frame?.()")
        self.wait(1)

    def wait(self, seconds):
        for _ in range(4 * seconds):
            self.run("frame()")

    def wait_until(self, condition):
        """Waits in real time, and gives the page no frames."""
        while not self.run(condition)["value"]:
            time.sleep(0.05)

    def click(self, label):
        self.run(f"""[...document.querySelectorAll('button')]
          .find(it => it.textContent.includes({json.dumps(label)})).click()""")

    def press(self, key):
        for kind in ["keyDown", "keyUp"]:
            text = {"text": key} if kind == "keyDown" and len(key) == 1 else {}
            self.call("Input.dispatchKeyEvent", type=kind, key=key, **text)

    @contextlib.contextmanager
    def long_press(self, spot):
        """Holds a finger down until it has asked for a menu, and lifts it when the block ends."""
        earlier = self.run("menus.length")["value"]

        # Chromium takes a touch for a long press only while it's standing in for a phone.
        self.call("Emulation.setEmitTouchEventsForMouse", enabled=True, configuration="mobile")
        finger = {"button": "left", "clickCount": 1, "x": int(spot["x"]), "y": int(spot["y"])}
        self.call("Input.emulateTouchFromMouseEvent", type="mousePressed", **finger)
        self.wait_until(f"menus.length > {earlier}")
        yield
        self.call("Input.emulateTouchFromMouseEvent", type="mouseReleased", **finger)

        # If it stopped standing in during the lift, it would take the finger to be down for good.
        self.wait_until("!document.querySelector(':active')")
        self.call("Emulation.setEmitTouchEventsForMouse", enabled=False)

    def take_menus(self):
        """Whether each menu since the last call was "refused" by the page, or "opened"."""
        return json.loads(self.run("JSON.stringify(menus.splice(0))")["value"])

    def resize(self, width, height):
        size = {"width": width, "height": height, "deviceScaleFactor": 1, "mobile": False}
        self.call("Emulation.setDeviceMetricsOverride", **size)

    def spot(self, selector, across=0.5, down=0.5):
        """The pixel at a fraction of an element's width and height."""
        element = f"document.querySelector({json.dumps(selector)})"
        box = json.loads(self.run(f"JSON.stringify({element}.getBoundingClientRect())")["value"])
        return {"x": box["x"] + across * box["width"], "y": box["y"] + down * box["height"]}

    def color(self, canvas, across, down):
        """A canvas's color at a fraction of its width and height."""
        pixel = self.run(f"""{{
          const it = document.querySelector({json.dumps(canvas)})
          const [x, y] = [it.width * {across}, it.height * {down}]
          it.getContext('2d').getImageData(x, y, 1, 1).data.join()
        }}""")
        return "#" + bytes(map(int, pixel["value"].split(",")))[:3].hex()

    def pictures(self, selector="canvas"):
        """Every pixel of each of these canvases."""
        canvases = f"[...document.querySelectorAll({json.dumps(selector)})]"
        return self.run(f"{canvases}.map(it => it.toDataURL()).join(' ')")["value"].split()

    def saved_ghosts(self):
        notebook = json.loads(self.run("localStorage.notebook ?? '{}'")["value"])
        code = "#{red:02x}{green:02x}{blue:02x}"
        return [code.format(**match["ghost"]) for match in notebook.get("matches", [])]


class Mouse:
    BITS = {"left": 1, "right": 2, "middle": 4}

    def __init__(self, tab, spot):
        self.tab, self.buttons, self.spot = tab, 0, spot

    def toggle(self, button, click_count=1):
        self.buttons ^= self.BITS[button]
        kind = "mousePressed" if self.buttons & self.BITS[button] else "mouseReleased"
        self.send(kind, button=button, clickCount=click_count)

    def move(self, spot):
        self.spot = spot
        down = [button for button, bit in self.BITS.items() if self.buttons & bit]
        self.send("mouseMoved", button=down[0] if down else "none")

    def move_by(self, right, down):
        self.move({"x": self.spot["x"] + right, "y": self.spot["y"] + down})

    def send(self, kind, **details):
        details |= {"type": kind, "buttons": self.buttons, **self.spot}
        self.tab.call("Input.dispatchMouseEvent", **details)


@contextlib.contextmanager
def tabs():
    """Gives a function that opens the page in a new tab, after any setup script and matches."""
    signal.signal(signal.SIGALRM, lambda *_: sys.exit("The page never got to the next screen."))
    signal.alarm(240)
    names = [os.environ.get("CHROME_PATH"), os.environ.get("CHROME"), "chromium", "google-chrome"]
    chromium = next(filter(shutil.which, filter(None, names)), None) or sys.exit("No Chromium")
    files = functools.partial(Files, directory=os.environ["SITE"])
    server = http.server.ThreadingHTTPServer(("127.0.0.1", 0), files)
    threading.Thread(target=server.serve_forever, daemon=True).start()

    with tempfile.TemporaryDirectory(ignore_cleanup_errors=True) as profile:
        # Chromium talks on descriptors 3 and 4, and quits when they close. As root, it can't
        # start its sandbox.
        command = ["sh", "-c", 'exec "$@" 3<&0 4>&1 </dev/null >/dev/null 2>&1', "sh", chromium]
        command += ["--headless", "--remote-debugging-pipe", f"--user-data-dir={profile}"]
        command += ["--window-size=1280,900"]
        command += ["--no-sandbox"] if os.geteuid() == 0 else []

        # lost_pictures.py crashes the graphics many times, and Chromium would quit after a few.
        command += ["--disable-gpu-process-crash-limit"]
        with subprocess.Popen(command, stdin=subprocess.PIPE, stdout=subprocess.PIPE) as browser:
            yield functools.partial(Tab, browser, f"http://127.0.0.1:{server.server_port}/")
