"""Drives the built page in a real Chromium, in real time, for what a test's tab can't do."""
import functools
import http.server
import json
import os
import shutil
import signal
import subprocess
import sys
import threading
import time

PROGRAM = os.environ.get("CHROME_PATH") or shutil.which("chromium")
FLAGS = [
    "--headless", "--no-sandbox", "--no-first-run", "--disable-background-networking",
    "--remote-debugging-pipe", "--enable-unsafe-webgpu", "--use-webgpu-adapter=swiftshader",
    "--enable-features=Vulkan", "--use-vulkan=swiftshader", "--use-angle=swiftshader",
]

# The GPU is drawn in software, and other tests may be using the machine.
PATIENCE_SECONDS = 120


class QuietFiles(http.server.SimpleHTTPRequestHandler):
    def log_message(self, *_):
        pass


def serve_site():
    """Serves the built site until the script ends, and returns its address."""
    if not PROGRAM:
        with open(os.environ["SKIP_FILE"], "w") as reason:
            reason.write("There's no Chromium.")
        sys.exit(0)

    files = functools.partial(QuietFiles, directory=os.environ["SITE"])
    server = http.server.ThreadingHTTPServer(("127.0.0.1", 0), files)
    threading.Thread(target=server.serve_forever, daemon=True).start()
    return f"http://127.0.0.1:{server.server_port}"


class Browser:
    """A browser with one tab of 960 by 600. It's killed at the end of its `with`."""

    def __init__(self, profile):
        # Chromium takes commands on descriptor 3, and answers on 4.
        with_pipes = ["sh", "-c", 'exec "$@" 3<&0 4>&1 </dev/null >/dev/null', "sh"]
        self.process = subprocess.Popen(
            [*with_pipes, PROGRAM, *FLAGS, f"--user-data-dir={profile}"],
            stdin=subprocess.PIPE, stdout=subprocess.PIPE, stderr=subprocess.DEVNULL,
            start_new_session=True,
        )
        self.unread, self.last_id, self.session = b"", 0, {}

    def __enter__(self):
        tab = self.call("Target.createTarget", url="about:blank")["targetId"]
        self.session = self.call("Target.attachToTarget", targetId=tab, flatten=True)
        self.call(
            "Emulation.setDeviceMetricsOverride",
            width=960, height=600, deviceScaleFactor=0.25, mobile=False,
        )
        return self

    def __exit__(self, *_):
        os.killpg(self.process.pid, signal.SIGKILL)
        self.process.wait()

    def call(self, method, **params):
        self.last_id += 1
        message = {"id": self.last_id, "method": method, "params": params, **self.session}
        self.process.stdin.write(json.dumps(message).encode() + b"\0")
        self.process.stdin.flush()
        while True:
            while b"\0" not in self.unread:
                more = self.process.stdout.read1()
                assert more, "the browser has gone"
                self.unread += more
            text, self.unread = self.unread.split(b"\0", 1)
            reply = json.loads(text)
            if reply.get("id") == self.last_id:
                if "error" in reply:
                    raise ConnectionError(reply["error"])
                return reply["result"]

    def run(self, script):
        answer = self.call("Runtime.evaluate", expression=script, returnByValue=True, awaitPromise=True)
        assert "exceptionDetails" not in answer, answer
        return answer["result"].get("value")

    def wait_for(self, expected, question):
        deadline = time.monotonic() + PATIENCE_SECONDS
        while True:
            try:
                seen = question()
            except ConnectionError as error:  # The tab is between two pages.
                seen = error
            if seen == expected:
                return
            assert time.monotonic() < deadline, f"expected {expected!r}, but saw {seen!r}"
            time.sleep(0.05)

    def visit(self, address):
        self.call("Page.navigate", url=address)
        self.wait_for([address, "complete"], lambda: self.run("[location.href, document.readyState]"))

    def open_saved(self, site, trip):
        """Opens the game with this as its saved trip, after another page of the same site."""
        self.visit(f"{site}/policy.txt")
        self.run(f"localStorage['stet-account/:unsent/trip'] = {json.dumps(trip)}")
        self.visit(f"{site}/")

    def texts(self, selector):
        return self.run(f"[...document.querySelectorAll('{selector}')].map(it => it.textContent)")

    def middle_of(self, label):
        box = self.run(
            "[...document.querySelectorAll('button')]"
            f".find(it => it.textContent == '{label}').getBoundingClientRect().toJSON()"
        )
        return box["x"] + box["width"] / 2, box["y"] + box["height"] / 2

    def mouse(self, kind, place, button="none", buttons=0):
        self.call(
            "Input.dispatchMouseEvent",
            type=kind, x=place[0], y=place[1], button=button, buttons=buttons, clickCount=1,
        )

    def click(self, label):
        place = self.middle_of(label)
        self.mouse("mousePressed", place, "left", buttons=1)
        self.mouse("mouseReleased", place, "left")

    def finger(self, kind, *places):
        points = [{"x": x, "y": y} for x, y in places]
        self.call("Input.dispatchTouchEvent", type=kind, touchPoints=points)
