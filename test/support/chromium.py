"""Opens the built site in Chromium, and prints it to a PDF."""

import base64
import contextlib
import functools
import http.server
import itertools
import json
import os
import shutil
import subprocess
import tempfile
import threading
import time


class QuietHandler(http.server.SimpleHTTPRequestHandler):
    def log_message(self, *_):
        pass


@contextlib.contextmanager
def serve(folder):
    handler = functools.partial(QuietHandler, directory=folder)
    with http.server.ThreadingHTTPServer(("127.0.0.1", 0), handler) as server:
        threading.Thread(target=server.serve_forever, daemon=True).start()
        try:
            yield f"http://127.0.0.1:{server.server_port}/"
        finally:
            server.shutdown()


@contextlib.contextmanager
def open_tab(site):
    """Finds Chromium, and decides on its sandbox, by the same variables as `stet test` does."""
    names = [os.environ.get("CHROME_PATH"), os.environ.get("CHROME")]
    names += ["chromium", "chromium-browser", "google-chrome"]
    program = next((name for name in names if name and shutil.which(name)), None)
    if program is None:
        raise RuntimeError("Chromium wasn't found. Put it on PATH, or set CHROME_PATH.")

    with serve(site) as address, tempfile.TemporaryDirectory(ignore_cleanup_errors=True) as profile:
        flags = ["--headless", "--remote-debugging-pipe", "--disable-background-networking"]
        flags.append(f"--user-data-dir={profile}")
        if os.environ.get("STET_NO_BROWSER_SANDBOX") == "1":
            flags.append("--no-sandbox")

        # Chromium takes its commands on descriptor 3, and answers on 4.
        command = ["sh", "-c", 'exec "$@" 3<&0 4>&1 </dev/null >/dev/null 2>&1', "sh", program]
        pipes = {"stdin": subprocess.PIPE, "stdout": subprocess.PIPE}
        with subprocess.Popen(command + flags, **pipes) as browser:
            try:
                yield Tab(browser, address)
            finally:
                browser.terminate()


class Tab:
    def __init__(self, browser, address):
        self.browser, self.address = browser, address
        self.ids, self.unread, self.session = itertools.count(1), b"", {}
        target = self.call("Target.createTarget", url="about:blank")
        self.session = self.call("Target.attachToTarget", flatten=True, **target)
        self.call("Page.enable")

    def call(self, method, **params):
        request = {"id": next(self.ids), "method": method, "params": params, **self.session}
        self.browser.stdin.write(json.dumps(request).encode() + b"\0")
        self.browser.stdin.flush()
        while (reply := self.next_message()).get("id") != request["id"]:
            pass
        if "error" in reply or "exceptionDetails" in reply["result"]:
            raise RuntimeError(f"{method} failed: {reply}")
        return reply["result"]

    def next_message(self):
        while b"\0" not in self.unread:
            more = self.browser.stdout.read1()
            if not more:
                raise RuntimeError("Chromium has stopped.")
            self.unread += more
        message, self.unread = self.unread.split(b"\0", 1)
        return json.loads(message)

    def show(self, exhibition):
        """Loads the page with this saved, on a computer that's set to dark mode."""
        dark = {"name": "prefers-color-scheme", "value": "dark"}
        self.call("Emulation.setEmulatedMedia", features=[dark])
        source = f"localStorage.exhibition = JSON.stringify({json.dumps(exhibition)})"
        script = self.call("Page.addScriptToEvaluateOnNewDocument", source=source)
        self.call("Page.navigate", url=self.address)
        self.call("Runtime.evaluate", awaitPromise=True, expression="""
            new Promise((resolve, reject) => {
              setInterval(() => document.querySelector(".printout") && resolve(), 20)
              setTimeout(() => reject("The page wasn't drawn."), 60000)
            })""")
        self.call("Page.removeScriptToEvaluateOnNewDocument", **script)

    def evaluate(self, script):
        return self.call("Runtime.evaluate", expression=script, returnByValue=True)["result"]["value"]

    def find(self, selector, text):
        """Waits for an element with this text, and returns a script that gives it."""
        script = f"""[...document.querySelectorAll({json.dumps(selector)})]
            .find(it => !it.disabled && it.textContent.includes({json.dumps(text)}))"""
        deadline = time.monotonic() + 30
        while not self.evaluate(f"Boolean({script})"):
            assert time.monotonic() < deadline, f"“{text}” never appeared"
            time.sleep(0.05)
        return script

    def click(self, text):
        self.evaluate(f"{self.find('button, label', text)}.click(), true")

    def add_style(self, css):
        style = f"Object.assign(document.createElement('style'), {json.dumps({'textContent': css})})"
        self.call("Runtime.evaluate", expression=f"document.body.append({style})")

    def print(self):
        """The page's styles choose the paper, and any backgrounds are printed too."""
        reply = self.call("Page.printToPDF", preferCSSPageSize=True, printBackground=True)
        return base64.b64decode(reply["data"])
