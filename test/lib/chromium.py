"""Opens the built site in Chromium, for what a page test can't do."""
import base64
import contextlib
import functools
import http.server
import json
import os
import pathlib
import shutil
import subprocess
import tempfile
import threading
import time


class QuietHandler(http.server.SimpleHTTPRequestHandler):
    def log_message(self, *_):
        pass


class Tab:
    """Speaks the DevTools protocol, in which a zero byte ends each message."""

    def __init__(self, browser, address, printed):
        self.browser, self.address, self.printed = browser, address, printed
        self.unread, self.last_id, self.session = b"", 0, None
        target = self.call("Target.createTarget", url="about:blank")["targetId"]
        self.session = self.call("Target.attachToTarget", targetId=target, flatten=True)["sessionId"]

    def call(self, method, **params):
        self.last_id += 1
        request = {"id": self.last_id, "method": method, "params": params}
        if self.session:
            request["sessionId"] = self.session
        self.browser.stdin.write(json.dumps(request).encode() + b"\0")
        self.browser.stdin.flush()

        while True:
            while b"\0" not in self.unread:
                more = self.browser.stdout.read1(1 << 20)
                assert more, "Chromium has stopped"
                self.unread += more
            message, self.unread = self.unread.split(b"\0", 1)
            reply = json.loads(message)
            if reply.get("id") == self.last_id:
                assert "error" not in reply, reply
                return reply["result"]

    def run(self, script):
        reply = self.call("Runtime.evaluate", expression=script, awaitPromise=True, returnByValue=True)
        assert "exceptionDetails" not in reply, reply
        return reply["result"].get("value")

    def wait_for_drawing(self):
        self.run("new Promise(done => requestAnimationFrame(() => requestAnimationFrame(done)))")

    def visit(self, width, height, job=None):
        """Opens the page in a window of this size, with only this job saved, if any."""
        self.call("Emulation.setDeviceMetricsOverride", width=width, height=height, deviceScaleFactor=1, mobile=False)
        self.load("/logo.svg", "svg")
        self.run("localStorage.clear()")
        if job:
            self.run(f"localStorage['deck-project'] = {json.dumps(job)}")
        self.load("/", ".news")
        self.wait_for_drawing()

    def load(self, path, selector):
        self.call("Page.navigate", url=self.address + path)
        wait_for(lambda: self.run(f"location.pathname == '{path}' && !!document.querySelector('{selector}')"))

    def click(self, label):
        self.run(f"""[...document.querySelectorAll('button, [role=tab], [role=menuitem]')]
            .find(it => (it.ariaLabel ?? it.textContent.trim()) == {json.dumps(label)}).click()""")
        self.wait_for_drawing()

    def type(self, label, text):
        self.run(f"""{{
            const field = [...document.querySelectorAll('label')]
                .find(it => it.textContent.trim() == {json.dumps(label)}).control
            field.focus()
            field.select()
        }}""")
        self.call("Input.insertText", text=text)

    def fill_in(self, label, text):
        self.type(label, text)
        self.run("document.activeElement.blur()")
        self.wait_for_drawing()

    def scroll_halfway(self, selector):
        self.run(f"""{{
            const box = document.querySelector('{selector}')
            box.scrollIntoView()
            box.scrollTop = box.scrollHeight / 2
        }}""")
        self.wait_for_drawing()

    def print(self):
        """Prints as the browser's own menu does."""
        return base64.b64decode(self.call("Page.printToPDF")["data"])

    def print_by_button(self):
        """Has the page ask for the print dialog, which stops its scripts until the sheets are made."""
        self.click("Print")
        [file] = wait_for(lambda: [it for it in self.printed.iterdir() if b"%%EOF" in it.read_bytes()[-8:]])
        pdf = file.read_bytes()
        file.unlink()
        return pdf


def wait_for(look):
    deadline = time.monotonic() + 60
    while not (found := look()):
        assert time.monotonic() < deadline, "Chromium took over a minute"
        time.sleep(0.05)
    return found


def print_to_folder(profile):
    """Makes the print dialog save a PDF, and returns the folder that it will be in."""
    printed, settings = pathlib.Path(profile, "printed"), pathlib.Path(profile, "Default")
    printed.mkdir()
    settings.mkdir()
    printer = {"id": "Save as PDF", "origin": "local", "account": ""}
    dialog = {"version": 2, "recentDestinations": [printer], "selectedDestinationId": printer["id"]}
    preferences = {
        "printing": {"print_preview_sticky_settings": {"appState": json.dumps(dialog)}},
        "savefile": {"default_directory": str(printed)},
    }
    (settings / "Preferences").write_text(json.dumps(preferences))
    return printed


def program():
    named = [os.environ.get("CHROME"), os.environ.get("CHROME_PATH")]
    found = [shutil.which(name) for name in named + ["chromium", "chromium-browser", "google-chrome"] if name]
    return next(path for path in found if path)


@contextlib.contextmanager
def open_site(folder, with_print_dialog=False):
    handler = functools.partial(QuietHandler, directory=folder)
    server = http.server.ThreadingHTTPServer(("127.0.0.1", 0), handler)
    threading.Thread(target=server.serve_forever, daemon=True).start()

    with tempfile.TemporaryDirectory(ignore_cleanup_errors=True) as profile:
        printed = print_to_folder(profile)
        command = [program(), "--remote-debugging-pipe", f"--user-data-dir={profile}", "--no-first-run"]
        command += ["--disable-background-networking", "--disable-dev-shm-usage"]

        # The print dialog takes the whole browser, which is slower, even with no screen.
        whole_browser = ["--ozone-platform=headless", "--disable-gpu", "--kiosk-printing"]
        command += whole_browser if with_print_dialog else ["--headless"]

        # Chromium has no sandbox for root, and won't start unless that's acknowledged.
        if os.geteuid() == 0:
            command.append("--no-sandbox")

        # It reads its commands from descriptor 3, and answers on 4.
        browser = subprocess.Popen(
            ["sh", "-c", 'exec "$@" 3<&0 4>&1 </dev/null >/dev/null 2>&1', "sh", *command],
            stdin=subprocess.PIPE,
            stdout=subprocess.PIPE,
        )
        try:
            yield Tab(browser, f"http://127.0.0.1:{server.server_port}", printed)
        finally:
            browser.terminate()
            browser.wait()
            server.shutdown()
