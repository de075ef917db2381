"""Drives the built site in Chromium, for what a page test can't show."""
import contextlib
import functools
import http.server
import json
import os
import shutil
import subprocess
import sys
import tempfile
import threading
import time

patience = 60


class Browser:
    """Speaks the DevTools protocol over Chromium's descriptors 3 and 4."""

    def __init__(self, program, profile):
        flags = ["--headless", "--remote-debugging-pipe", f"--user-data-dir={profile}"]
        if os.geteuid() == 0:
            flags.append("--no-sandbox")  # Chromium won't start as root without it.
        self.process = subprocess.Popen(
            ["sh", "-c", 'exec "$@" 3<&0 4>&1 </dev/null >/dev/null 2>&1', "sh", program, *flags],
            stdin=subprocess.PIPE,
            stdout=subprocess.PIPE,
        )
        self.unread = b""
        self.last_id = 0

    def send(self, method, session=None, **params):
        self.last_id += 1
        message = {"id": self.last_id, "method": method, "params": params}
        if session:
            message["sessionId"] = session
        self.process.stdin.write(json.dumps(message).encode() + b"\0")
        self.process.stdin.flush()
        return self.last_id

    def receive(self):
        while b"\0" not in self.unread:
            more = self.process.stdout.read1()
            assert more, "Chromium has gone"
            self.unread += more
        text, self.unread = self.unread.split(b"\0", 1)
        return json.loads(text)

    def call(self, method, session=None, **params):
        sent = self.send(method, session, **params)
        while (message := self.receive()).get("id") != sent:
            # The only dialog asks whether to leave unsaved work.
            if message.get("method") == "Page.javascriptDialogOpening":
                self.send("Page.handleJavaScriptDialog", message["sessionId"], accept=True)
        if "error" in message:
            raise RuntimeError(f"{method}: {message['error']}")
        return message["result"]


class Tab:
    """With no context, it has storage of its own."""

    def __init__(self, browser, context=None):
        self.browser = browser
        self.context = context or browser.call("Target.createBrowserContext")["browserContextId"]
        target = browser.call("Target.createTarget", url="about:blank", browserContextId=self.context)
        self.session = browser.call("Target.attachToTarget", flatten=True, **target)["sessionId"]
        self.call("Page.enable")

    def call(self, method, **params):
        return self.browser.call(method, self.session, **params)

    def ask(self, script):
        answer = self.call("Runtime.evaluate", expression=script, returnByValue=True, awaitPromise=True)
        if "exceptionDetails" in answer:
            raise RuntimeError(f"{script}: {answer['result'].get('description')}")
        return answer["result"].get("value")

    def wait_until(self, script):
        deadline = time.monotonic() + patience
        while True:
            with contextlib.suppress(RuntimeError):  # The page may be between two addresses.
                if answer := self.ask(script):
                    return answer
            assert time.monotonic() < deadline, f"never true: {script}"
            time.sleep(0.02)

    def visit(self, address):
        self.call("Page.navigate", url=address)
        self.wait_until(f"location.href == {json.dumps(address)} && document.readyState == 'complete'")

    def step(self, places):
        """Presses Back for -1, and Forward for 1."""
        history = self.call("Page.getNavigationHistory")
        entry = history["entries"][history["currentIndex"] + places]
        self.call("Page.navigateToHistoryEntry", entryId=entry["id"])
        self.wait_until(f"location.href == {json.dumps(entry['url'])}")

    def control(self, label):
        """Waits for the control with that label, and returns a script that finds it."""
        script = f"""[...document.querySelectorAll('button, input, textarea')].findLast(it =>
            (it.ariaLabel ?? (it.labels[0] ?? it).textContent).trim() == {json.dumps(label)})"""
        self.wait_until(f"!!{script} && !{script}.disabled")
        return script

    def click(self, *labels):
        for label in labels:
            self.ask(f"{self.control(label)}.click()")

    def type(self, label, text):
        self.ask(f"{self.control(label)}.focus()")
        self.call("Input.insertText", text=text)

    def shows(self, text):
        return self.ask(f"document.body.innerHTML.includes({json.dumps(text)})")


class QuietFiles(http.server.SimpleHTTPRequestHandler):
    def log_message(self, *_):
        pass


@contextlib.contextmanager
def site_in_chromium():
    """Gives a Browser, and the address of the site that `stet test --scripts` has built."""
    program = os.environ.get("CHROME_PATH") or shutil.which("chromium")
    if not program:
        with open(os.environ["SKIP_FILE"], "w") as reason:
            reason.write("Chromium isn't on the PATH.")
        sys.exit(0)

    files = functools.partial(QuietFiles, directory=os.environ["SITE"])
    server = http.server.ThreadingHTTPServer(("127.0.0.1", 0), files)
    threading.Thread(target=server.serve_forever, daemon=True).start()
    with tempfile.TemporaryDirectory(ignore_cleanup_errors=True) as profile:
        browser = Browser(program, profile)
        try:
            yield browser, f"http://127.0.0.1:{server.server_port}/"
        finally:
            browser.send("Browser.close")
            browser.process.wait(patience)
