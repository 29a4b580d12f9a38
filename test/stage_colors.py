#!/usr/bin/env python3
"""Checks that a browser's color settings leave the stage as it's painted.

A page test can't turn these settings on, so this drives Chromium over its DevTools pipe.
"""
import base64, functools, http.server, json, os, shutil, signal, subprocess, sys, tempfile
import threading, zlib

# The page gets a frame only when it's given one, so a stare is quick and a picture keeps still.
FRAMES = """
let waiting = [], now = 0
requestAnimationFrame = callback => waiting.push(callback)
async function frame() {
  now += 250
  for (const callback of waiting.splice(0)) callback(now)
  await new Promise(resolve => setTimeout(resolve, 10))
}
"""

SETTINGS = {
    "dark mode": {"scheme": "dark"},
    "dark high contrast": {"scheme": "dark", "forced": "active"},
    "light high contrast": {"forced": "active"},
    "automatic darkening": {"scheme": "dark", "auto_dark": True},
}


class Files(http.server.SimpleHTTPRequestHandler):
    def log_message(self, *_):
        pass


class Tab:
    def __init__(self, browser):
        self.browser, self.unread, self.last_id, self.session = browser, b"", 0, {}
        target = self.call("Target.createTarget", url="about:blank")
        self.session = self.call("Target.attachToTarget", flatten=True, **target)
        self.call("Page.enable")
        self.call("Page.addScriptToEvaluateOnNewDocument", source=FRAMES)

    def call(self, method, **params):
        self.last_id += 1
        request = {"id": self.last_id, "method": method, "params": params, **self.session}
        self.browser.stdin.write(json.dumps(request).encode() + b"\0")
        self.browser.stdin.flush()
        while True:
            while b"\0" not in self.unread:
                self.unread += self.browser.stdout.read1() or sys.exit("Chromium has gone")
            line, self.unread = self.unread.split(b"\0", 1)
            reply = json.loads(line)
            if reply.get("id") == self.last_id:
                return reply["result"] if "result" in reply else sys.exit(f"{method}: {reply}")

    def run(self, code):
        reply = self.call("Runtime.evaluate", expression=code, awaitPromise=True)
        return sys.exit(f"{code}: {reply}") if "exceptionDetails" in reply else reply["result"]

    def reach(self, title):
        """Waits for a screen to come, and then until it takes answers."""
        while title not in self.run("document.querySelector('h1')?.textContent ?? ''")["value"]:
            self.run("window.frame?.()")
        for _ in range(4):
            self.run("frame()")

    def click(self, label):
        self.run(f"""[...document.querySelectorAll('button')]
          .find(it => it.textContent.includes({json.dumps(label)})).click()""")

    def set_colors(self, scheme="light", forced="none", auto_dark=False):
        features = {"prefers-color-scheme": scheme, "forced-colors": forced}
        self.call("Emulation.setAutoDarkModeOverride", enabled=auto_dark)
        self.call(
            "Emulation.setEmulatedMedia",
            features=[{"name": name, "value": value} for name, value in features.items()],
        )

    def picture(self):
        """All but the buttons, which rightly get an outline in high contrast."""
        self.run("document.querySelectorAll('button').forEach(it => it.style.opacity = 0)")
        self.run("document.getAnimations().forEach(it => it.finish())")
        return base64.b64decode(self.call("Page.captureScreenshot")["data"])


def corner_color(png):
    pixels, at = b"", 8
    while at < len(png):
        size = int.from_bytes(png[at : at + 4], "big")
        if png[at + 4 : at + 8] == b"IDAT":
            pixels += png[at + 8 : at + 8 + size]
        at += size + 12
    return "#" + zlib.decompress(pixels)[1:4].hex()


def compare(tab, title):
    """The window has to look the same, pixel for pixel, whatever the settings are."""
    tab.reach(title)
    usual = tab.picture()
    for name, settings in SETTINGS.items():
        tab.set_colors(**settings)
        seen = tab.picture()
        if corner_color(seen) != "#aeaeae":
            yield f'With {name}, "{title}" is on {corner_color(seen)} and not gray.'
        elif seen != usual:
            yield f'With {name}, "{title}" looks different.'
    tab.set_colors()


def find_faults(tab):
    tab.reach("Colors That Are")
    tab.click("Find my ghost colors")
    for title in ["Rest your eyes", "Keep your eyes", "Match the ghost"]:
        yield from compare(tab, title)
    tab.click("It has faded")
    yield from compare(tab, "It lasted")
    tab.click("I saw no color")
    tab.reach("Rest your eyes")
    tab.click("Stop")
    tab.reach("Painted for")
    tab.click("Watch it bloom")
    for title in ["Rest your eyes", "Keep your eyes", "Keep looking", "There's no color"]:
        yield from compare(tab, title)


def main():
    signal.signal(signal.SIGALRM, lambda *_: sys.exit("The page never got to the next screen."))
    signal.alarm(240)
    names = [os.environ.get("CHROME_PATH"), os.environ.get("CHROME"), "chromium", "google-chrome"]
    chromium = next(filter(shutil.which, filter(None, names)), None) or sys.exit("No Chromium")
    files = functools.partial(Files, directory=os.environ["SITE"])
    server = http.server.ThreadingHTTPServer(("127.0.0.1", 0), files)
    threading.Thread(target=server.serve_forever, daemon=True).start()

    with tempfile.TemporaryDirectory(ignore_cleanup_errors=True) as profile:
        # Chromium talks on descriptors 3 and 4, and quits when they close. As root, it can't
        # start its sandbox.
        command = ["sh", "-c", 'exec "$@" 3<&0 4>&1 </dev/null >/dev/null 2>&1', "sh", chromium]
        command += ["--headless", "--remote-debugging-pipe", f"--user-data-dir={profile}"]
        command += ["--window-size=1280,900"]
        command += ["--no-sandbox"] if os.geteuid() == 0 else []
        with subprocess.Popen(command, stdin=subprocess.PIPE, stdout=subprocess.PIPE) as browser:
            tab = Tab(browser)
            tab.call("Page.navigate", url=f"http://127.0.0.1:{server.server_port}/")
            faults = list(find_faults(tab))

    sys.exit("\n".join(faults) or 0)


main()
