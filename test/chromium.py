"""Drives the built page in a real Chromium, for what a page test can't bring about."""
import base64
import contextlib
import functools
import http.server
import json
import os
import shutil
import signal
import subprocess
import sys
import tempfile
import threading
import time

# These put canvases on a GPU that's drawn in software.
GPU_FLAGS = [
    "--use-gl=angle", "--use-angle=swiftshader", "--enable-unsafe-swiftshader",
    "--ignore-gpu-blocklist", "--enable-gpu-rasterization",
]

FILL = """{
  let filler = ""
  for (let size = 1 << 23; size >= 1; size >>= 1) {
    try {
      localStorage.setItem("filler", filler + "x".repeat(size))
      filler += "x".repeat(size)
    } catch {}
  }
}"""


def becomes_true(seconds, condition):
    deadline = time.monotonic() + seconds
    while not condition():
        if time.monotonic() > deadline:
            return False
        time.sleep(0.05)
    return True


class Browser:
    def __init__(self, url, process):
        self.url, self.process = url, process
        self.last_id, self.unread = 0, b""

    def send(self, method, session=None, **params):
        self.last_id += 1
        command = {"id": self.last_id, "method": method, "params": params}
        if session:
            command["sessionId"] = session
        self.process.stdin.write(json.dumps(command).encode() + b"\0")
        self.process.stdin.flush()
        while True:
            reply = self.next_message()
            if reply.get("id") == self.last_id:
                assert "error" not in reply, reply
                return reply["result"]

    def next_message(self):
        while b"\0" not in self.unread:
            more = self.process.stdout.read1()
            assert more, "Chromium has stopped"
            self.unread += more
        message, self.unread = self.unread.split(b"\0", 1)
        return json.loads(message)


class Tab:
    def __init__(self, browser):
        target = browser.send("Target.createTarget", url="about:blank", newWindow=True)
        session = browser.send("Target.attachToTarget", flatten=True, **target)["sessionId"]
        self.send = functools.partial(browser.send, session=session)
        self.url = browser.url
        self.load()

    def run(self, script):
        reply = self.send("Runtime.evaluate", expression=script, returnByValue=True, awaitPromise=True)
        assert "exceptionDetails" not in reply, reply
        return reply["result"].get("value")

    def load(self):
        self.send("Page.navigate", url=self.url)
        assert becomes_true(60, lambda: self.texts(".heading h2")), "the page didn't open"

    def texts(self, selector):
        return self.run(f"[...document.querySelectorAll({json.dumps(selector)})].map(it => it.textContent)")

    def click(self, label):
        """Presses the button whose name is this, or begins with this and a comma."""
        script = f"""(() => {{
          const name = it => (it.ariaLabel ?? it.textContent).split(",")[0]
          const button = [...document.querySelectorAll("button")].find(it => name(it) == {json.dumps(label)})
          button?.click()
          return !!button
        }})()"""
        assert becomes_true(30, lambda: self.run(script)), f"there's no button called {label}"

    def choose_film(self, name):
        self.click("Films")
        self.click(name)

    def receive(self, name, picture):
        """Opens a link to a film of 3 by 3 that's one pool, and is dipped with all 3s."""
        label = base64.urlsafe_b64encode(name.encode()).decode().rstrip("=")
        self.run(f"location.hash = '{label}.square3-aaaaaaaaa-333333333-{picture}'")
        assert becomes_true(30, lambda: self.film_open() == f"{name} A 0"), self.film_open()

    def gallery(self):
        """The gallery's total of stars, and the names in "Your films"."""
        self.click("Films")
        assert becomes_true(30, lambda: self.texts("#own")), "the gallery didn't open"
        shown = self.texts("dialog > p")[0], self.texts("#own .name")
        self.click("Close")
        return shown

    def fill_storage(self):
        self.run(FILL)

    def free_characters(self, count):
        self.run(f"localStorage.filler = localStorage.filler.slice({count})")

    def make_room(self):
        self.run("localStorage.removeItem('filler')")

    def shows_notice(self):
        return "couldn't be saved" in self.texts("body")[0]

    def film_open(self):
        """The open film's name, its lowest side and the turns spent, as in "Sash C 1"."""
        side = self.run("document.querySelector('#film').ariaLabel").split()[4]
        return f"{self.texts('.heading h2')[0]} {side} {self.texts('.counts dd')[1]}"


class QuietHandler(http.server.SimpleHTTPRequestHandler):
    def log_message(self, *_):
        pass


@contextlib.contextmanager
def open_browser(flags=()):
    """Serves the site that SITE names to a fresh browser. Both stop within five minutes."""
    program = os.environ.get("CHROME") or os.environ.get("CHROME_PATH") or shutil.which("chromium")
    assert program, "this needs Chromium, on the PATH or in CHROME"
    signal.signal(signal.SIGALRM, lambda *_: sys.exit("this took over five minutes"))
    signal.alarm(300)
    handler = functools.partial(QuietHandler, directory=os.environ["SITE"])
    server = http.server.ThreadingHTTPServer(("127.0.0.1", 0), handler)
    threading.Thread(target=server.serve_forever, daemon=True).start()
    with tempfile.TemporaryDirectory(ignore_cleanup_errors=True) as profile:
        # Chromium takes commands on descriptor 3, and answers on 4.
        process = subprocess.Popen(
            ["sh", "-c", 'exec "$@" 3<&0 4>&1 </dev/null >/dev/null 2>&1', "sh", program, "--headless",
             "--no-sandbox", "--remote-debugging-pipe", "--window-size=900,700",
             f"--user-data-dir={profile}", *flags],
            stdin=subprocess.PIPE, stdout=subprocess.PIPE, start_new_session=True,
        )
        try:
            yield Browser(f"http://127.0.0.1:{server.server_port}/", process)
        finally:
            os.killpg(process.pid, signal.SIGKILL)
            process.wait()
            server.shutdown()
