"""What the scripts share: the built site on a local port, and Chromium to open it in."""
import http.server
import json
import os
import shutil
import subprocess
import sys
import tempfile
import threading
import time


class Site(http.server.SimpleHTTPRequestHandler):
    def __init__(self, *args):
        super().__init__(*args, directory=os.environ["SITE"])

    def log_message(self, *_):
        pass


def serve_site():
    """Serves the site until the script ends, and returns its address."""
    server = http.server.ThreadingHTTPServer(("127.0.0.1", 0), Site)
    threading.Thread(target=server.serve_forever, daemon=True).start()
    return f"http://127.0.0.1:{server.server_port}/"


def find_chromium():
    names = [os.environ.get("CHROME"), os.environ.get("CHROME_PATH"), "chromium", "google-chrome"]
    chromium = next((name for name in names if name and shutil.which(name)), None)
    if chromium is None:
        sys.exit("Chromium wasn't found. Put it on PATH, or set CHROME_PATH.")
    return chromium


class Tab:
    """A tab that's driven by the DevTools protocol, and needn't wait for the page."""

    def __enter__(self):
        self.profile = tempfile.TemporaryDirectory(ignore_cleanup_errors=True)

        # Chromium takes commands on descriptor 3, and replies on 4.
        self.browser = subprocess.Popen(
            ["sh", "-c", 'exec "$@" 3<&0 4>&1 >&2', "sh", find_chromium(), "--headless", "--no-sandbox",
             "--disable-gpu", "--window-size=1700,1000", "--remote-debugging-pipe",
             f"--user-data-dir={self.profile.name}"],
            stdin=subprocess.PIPE, stdout=subprocess.PIPE, stderr=subprocess.DEVNULL, bufsize=0)
        self.session, self.last_id, self.unanswered, self.unread = {}, 0, set(), b""
        target = self.call("Target.createTarget", url="about:blank")
        self.session = self.call("Target.attachToTarget", flatten=True, **target)
        return self

    def __exit__(self, *_):
        self.send("Browser.close")
        self.browser.communicate()
        self.profile.cleanup()

    def send(self, method, **params):
        self.last_id += 1
        self.unanswered.add(self.last_id)
        command = {"id": self.last_id, "method": method, "params": params, **self.session}
        self.browser.stdin.write(json.dumps(command).encode() + b"\0")

    def call(self, method, **params):
        """Sends a command, and waits for its result and for all that were sent before it."""
        self.send(method, **params)
        return self.catch_up()[self.last_id]

    def catch_up(self):
        results = {}
        while self.unanswered:
            received = self.browser.stdout.read(65536) or sys.exit("Chromium has gone.")
            *messages, self.unread = (self.unread + received).split(b"\0")
            for reply in map(json.loads, messages):
                assert "error" not in reply, reply
                if "id" in reply:
                    self.unanswered.remove(reply["id"])
                    results[reply["id"]] = reply["result"]
        return results

    def evaluate(self, script):
        answer = self.call("Runtime.evaluate", expression=script, returnByValue=True, awaitPromise=True)
        assert "exceptionDetails" not in answer, answer
        return answer["result"].get("value")

    def open(self, address):
        """Loads the page afresh, and waits for its cushions."""
        self.call("Page.navigate", url="about:blank")
        self.call("Page.navigate", url=address)
        while not self.evaluate("!!document.querySelector('.cushion')"):
            time.sleep(0.05)

    def fragment(self):
        return self.evaluate("location.hash.slice(1)")

    def control(self, label):
        """The script that finds a button or a switch."""
        return f"""[...document.querySelectorAll('button, label')]
            .find(control => control.textContent.trim() == '{label}')"""

    def click(self, label):
        self.evaluate(f"{self.control(label)}.click()")

    def cloth_to_screen(self):
        """A function from a place on the cloth to its pixel. Calling it doesn't wait for the page."""
        left, top, scale = self.evaluate("""(table => [table.e, table.f, table.a])
            (document.querySelector('svg.play').getScreenCTM())""")
        return lambda place: {"x": left + place[0] * scale, "y": top + place[1] * scale}
