"""Opens the built site in Chromium, for the scripts beside this file."""
import contextlib
import functools
import http.server
import json
import os
import shutil
import subprocess
import sys
import tempfile
import threading
import time


class Tab:
    """A tab of Chromium, driven by the DevTools protocol."""

    def __init__(self, chromium):
        self.chromium, self.calls, self.session = chromium, 0, {}
        target = self.send("Target.createTarget", url="about:blank")
        self.session = self.send("Target.attachToTarget", flatten=True, **target)

    def send(self, method, **params):
        self.calls += 1
        request = {"id": self.calls, "method": method, "params": params, **self.session}
        self.chromium.stdin.write(json.dumps(request).encode() + b"\0")
        self.chromium.stdin.flush()
        while (reply := self.receive()).get("id") != self.calls:
            pass
        assert "result" in reply, reply
        return reply["result"]

    def receive(self):
        message = bytearray()
        while (byte := self.chromium.stdout.read(1)) != b"\0":
            assert byte, "Chromium has stopped"
            message += byte
        return json.loads(message)

    def run(self, function, *arguments):
        call = f"({function})(...{json.dumps(arguments)})"
        reply = self.send("Runtime.evaluate", expression=call, awaitPromise=True, returnByValue=True)
        assert "exceptionDetails" not in reply, reply
        return reply["result"].get("value")

    def wait_for(self, selector, text):
        """Returns a script's expression for the element."""
        found = (f"[...document.querySelectorAll({selector!r})]"
                 f".find(element => element.textContent === {text!r})")
        deadline = time.monotonic() + 60
        while not self.run(f"() => !!{found}"):
            assert time.monotonic() < deadline, f"{text} never appeared"
            time.sleep(0.05)
        return found

    def click(self, selector, text):
        self.run(f"() => {self.wait_for(selector, text)}.click()")


@contextlib.contextmanager
def open_site():
    files = functools.partial(http.server.SimpleHTTPRequestHandler, directory=os.environ["SITE"])
    server = http.server.ThreadingHTTPServer(("127.0.0.1", 0), files)
    threading.Thread(target=server.serve_forever, daemon=True).start()

    names = [os.environ.get("CHROME_PATH", "chromium"), "chromium-browser", "google-chrome"]
    program = next(filter(shutil.which, names), None) or sys.exit("Chromium isn't on the PATH.")
    with tempfile.TemporaryDirectory(ignore_cleanup_errors=True) as profile:
        flags = ["--headless", "--remote-debugging-pipe", f"--user-data-dir={profile}", "--log-level=3",
                 "--disable-background-networking", "--disable-lcd-text", "--force-color-profile=srgb"]
        if os.environ.get("STET_NO_BROWSER_SANDBOX"):
            flags.append("--no-sandbox")

        # The protocol goes over descriptors 3 and 4.
        command = ["sh", "-c", 'exec "$@" 3<&0 4>&1 </dev/null >&2', "sh", program, *flags]
        with subprocess.Popen(command, stdin=subprocess.PIPE, stdout=subprocess.PIPE) as chromium:
            try:
                tab = Tab(chromium)
                tab.send("Emulation.setDeviceMetricsOverride",
                         width=1280, height=1500, deviceScaleFactor=1, mobile=False)
                # Nothing else may change between two pictures.
                tab.send("Emulation.setEmulatedMedia",
                         features=[{"name": "prefers-reduced-motion", "value": "reduce"}])
                tab.send("Page.navigate", url=f"http://127.0.0.1:{server.server_port}/")
                yield tab
            finally:
                chromium.terminate()
