"""Drives the built page in Chromium over its DevTools pipe, for what a page test can't set up."""
import contextlib, functools, http.server, json, os, shutil, signal, subprocess, sys, tempfile
import threading

# The page gets a frame, and its clock moves, only when the script says so. So a stare is quick, and
# a picture keeps still.
FRAMES = """
let waiting = [], now = 0
requestAnimationFrame = callback => waiting.push(callback)
performance.now = () => now
async function frame() {
  now += 250
  for (const callback of waiting.splice(0)) callback(now)
  await new Promise(resolve => setTimeout(resolve, 10))
}
"""


class Files(http.server.SimpleHTTPRequestHandler):
    def log_message(self, *_):
        pass


class Tab:
    def __init__(self, browser, address, setup=""):
        self.browser, self.unread, self.last_id, self.session = browser, b"", 0, {}
        target = self.call("Target.createTarget", url="about:blank")
        self.session = self.call("Target.attachToTarget", flatten=True, **target)
        self.call("Page.enable")
        self.call("Page.addScriptToEvaluateOnNewDocument", source=FRAMES + setup)
        self.call("Page.navigate", url=address)

    def call(self, method, **params):
        self.last_id += 1
        request = {"id": self.last_id, "method": method, "params": params, **self.session}
        self.browser.stdin.write(json.dumps(request).encode() + b"\0")
        self.browser.stdin.flush()
        while True:
            while b"\0" not in self.unread:
                self.unread += self.browser.stdout.read1() or sys.exit("Chromium has gone")
            line, self.unread = self.unread.split(b"\0", 1)
            reply = json.loads(line)
            if reply.get("id") == self.last_id:
                return reply["result"] if "result" in reply else sys.exit(f"{method}: {reply}")

    def run(self, code):
        reply = self.call("Runtime.evaluate", expression=code, awaitPromise=True)
        return sys.exit(f"{code}: {reply}") if "exceptionDetails" in reply else reply["result"]

    def heading(self):
        return self.run("document.querySelector('h1')?.textContent ?? ''")["value"]

    def reach(self, title):
        """Waits for a screen to come, and then until it takes answers."""
        while title not in self.heading():
            self.run("window.frame?.()")
        self.wait(1)

    def wait(self, seconds):
        for _ in range(4 * seconds):
            self.run("frame()")

    def click(self, label):
        self.run(f"""[...document.querySelectorAll('button')]
          .find(it => it.textContent.includes({json.dumps(label)})).click()""")


@contextlib.contextmanager
def tabs():
    """Gives a function that opens the page in a new tab, after any script that it's passed."""
    signal.signal(signal.SIGALRM, lambda *_: sys.exit("The page never got to the next screen."))
    signal.alarm(240)
    names = [os.environ.get("CHROME_PATH"), os.environ.get("CHROME"), "chromium", "google-chrome"]
    chromium = next(filter(shutil.which, filter(None, names)), None) or sys.exit("No Chromium")
    files = functools.partial(Files, directory=os.environ["SITE"])
    server = http.server.ThreadingHTTPServer(("127.0.0.1", 0), files)
    threading.Thread(target=server.serve_forever, daemon=True).start()

    with tempfile.TemporaryDirectory(ignore_cleanup_errors=True) as profile:
        # Chromium talks on descriptors 3 and 4, and quits when they close. As root, it can't
        # start its sandbox.
        command = ["sh", "-c", 'exec "$@" 3<&0 4>&1 </dev/null >/dev/null 2>&1', "sh", chromium]
        command += ["--headless", "--remote-debugging-pipe", f"--user-data-dir={profile}"]
        command += ["--window-size=1280,900"]
        command += ["--no-sandbox"] if os.geteuid() == 0 else []
        with subprocess.Popen(command, stdin=subprocess.PIPE, stdout=subprocess.PIPE) as browser:
            yield functools.partial(Tab, browser, f"http://127.0.0.1:{server.server_port}/")
