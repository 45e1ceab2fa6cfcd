"""Drives Chromium, for what Stet's own tabs can't tell: where each letter is, and forced colors."""
import base64
import json
import os
import shutil
import struct
import subprocess
import sys
import tempfile
import time
import zlib
from contextlib import contextmanager
from pathlib import Path

from built_server import PASSWORD


class Tab:
    def __init__(self, commands, replies):
        self.commands, self.replies = commands, replies
        self.unread, self.last_id, self.session = b"", 0, {}
        target = self.send("Target.createTarget", url="about:blank")
        self.session = self.send("Target.attachToTarget", flatten=True, **target)
        self.send("Emulation.setDeviceMetricsOverride", width=1280, height=1600, deviceScaleFactor=1, mobile=False)

    def send(self, method, **params):
        self.last_id += 1
        self.commands.write(json.dumps(dict(self.session, id=self.last_id, method=method, params=params)).encode() + b"\0")
        self.commands.flush()
        while True:
            while b"\0" not in self.unread:
                more = self.replies.read1()
                assert more, "Chromium has stopped"
                self.unread += more
            message, self.unread = self.unread.split(b"\0", 1)
            if (reply := json.loads(message)).get("id") == self.last_id:
                assert "error" not in reply, reply
                return reply["result"]

    def run(self, function, *arguments):
        """Calls a JavaScript function in the page."""
        call = f"({function})(...{json.dumps(arguments)})"
        reply = self.send("Runtime.evaluate", expression=call, returnByValue=True, awaitPromise=True)
        assert "exceptionDetails" not in reply, reply
        return reply["result"].get("value")

    def wait_until(self, function, *arguments):
        deadline = time.monotonic() + 60
        while True:
            try:
                if self.run(function, *arguments):
                    return
            except AssertionError:  # The page may be loading afresh.
                pass
            assert time.monotonic() < deadline, (arguments, self.run("() => document.body.innerText"))
            time.sleep(0.05)

    def wait_for(self, text):
        self.wait_until("text => document.body.innerText.includes(text)", text)

    def visit(self, path, showing):
        self.run("() => { window.isOld = true }")
        self.send("Page.navigate", url=os.environ["URL"] + path)
        self.wait_until("() => !window.isOld && document.readyState == 'complete'")
        self.wait_for(showing)

    def click(self, label, showing):
        self.wait_until("""label => {
            const control = [...document.querySelectorAll('a, button, label')].find(it => it.innerText.trim() == label)
            control?.click()
            return !!control
        }""", label)
        self.wait_for(showing)

    def type(self, selector, text):
        self.run("selector => { const field = document.querySelector(selector); field.focus(); field.select() }", selector)
        self.send("Input.insertText", text=text)

    def sign_in(self, email):
        self.send("Network.clearBrowserCookies")
        self.visit("/", "Welcome")
        self.type("[name=email]", email)
        self.type("[name=password]", PASSWORD)
        self.click("Sign in", "Take part")

    def picture(self):
        """Returns a function that gives the red, green and blue at a point of the window."""
        png = base64.b64decode(self.send("Page.captureScreenshot", optimizeForSpeed=True)["data"])
        return decoded(png)


def decoded(png):
    width, _, depth, color_type = struct.unpack(">IIBB", png[16:26])
    assert depth == 8 and color_type in (2, 6)
    packed, at = b"", 8
    while at < len(png):
        size, kind = struct.unpack(">I4s", png[at : at + 8])
        if kind == b"IDAT":
            packed += png[at + 8 : at + 8 + size]
        at += size + 12

    step = 3 if color_type == 2 else 4
    data, stride = zlib.decompress(packed), 1 + width * step

    # Chromium's fast encoder gives every row as its difference from the one above.
    assert set(data[::stride]) == {2}, set(data[::stride])

    def color_at(x, y):
        start = 1 + int(x) * step
        return tuple(sum(data[start + part : (int(y) + 1) * stride : stride]) % 256 for part in range(3))

    return color_at


@contextmanager
def open_tab():
    names = [os.environ.get("CHROME_PATH"), os.environ.get("CHROME"), "chromium", "chromium-browser", "google-chrome"]
    program = next((path for name in names if name and (path := shutil.which(name))), None)
    if not program:
        Path(os.environ["SKIP_FILE"]).write_text("Chromium wasn't found")
        sys.exit()

    with tempfile.TemporaryDirectory(ignore_cleanup_errors=True) as profile:
        flags = ["--headless", "--remote-debugging-pipe", "--no-proxy-server", "--disable-background-networking"]
        if os.geteuid() == 0 or os.environ.get("STET_NO_BROWSER_SANDBOX"):
            flags.append("--no-sandbox")

        # It takes commands on descriptor 3, and replies on 4.
        command = ["sh", "-c", 'exec "$@" 3<&0 4>&1 </dev/null >/dev/null 2>&1', "sh", program, *flags]
        browser = subprocess.Popen([*command, f"--user-data-dir={profile}"], stdin=subprocess.PIPE, stdout=subprocess.PIPE)
        try:
            yield Tab(browser.stdin, browser.stdout)
        finally:
            browser.terminate()
            browser.wait()
