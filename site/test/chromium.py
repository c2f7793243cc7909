"""What the scripts share: the built site, served on the loopback address to one tab of Chromium."""
import contextlib, functools, http.server, json, os, shutil, subprocess, tempfile, threading, time


class QuietHandler(http.server.SimpleHTTPRequestHandler):
    def log_message(self, *_):
        pass


class Chromium:
    """One tab with a software GPU, driven by the DevTools protocol over a pair of pipes."""

    def __init__(self, profile):
        names = [os.environ.get("CHROME_PATH", ""), "chromium", "chromium-browser", "google-chrome"]
        program = next(filter(None, map(shutil.which, names)))
        flags = ["--headless", "--remote-debugging-pipe", f"--user-data-dir={profile}",
                 "--enable-unsafe-webgpu", "--use-webgpu-adapter=swiftshader",
                 "--use-angle=swiftshader", "--enable-features=Vulkan", "--use-vulkan=swiftshader"]
        if os.geteuid() == 0:
            flags.append("--no-sandbox")  # Chromium can't start as root with one.
        self.process = subprocess.Popen(
            ["sh", "-c", 'exec "$@" 3<&0 4>&1 </dev/null >/dev/null 2>&1', "sh", program, *flags],
            stdin=subprocess.PIPE, stdout=subprocess.PIPE)
        self.calls, self.session = 0, {}
        target = self.call("Target.createTarget", url="about:blank")
        self.session = self.call("Target.attachToTarget", flatten=True, **target)

    def call(self, method, **params):
        self.calls += 1
        request = {"id": self.calls, "method": method, "params": params, **self.session}
        self.process.stdin.write(json.dumps(request).encode() + b"\0")
        self.process.stdin.flush()
        while True:
            text = b""
            while (byte := self.process.stdout.read(1)) != b"\0":
                assert byte, "Chromium has stopped"
                text += byte
            reply = json.loads(text)
            if reply.get("id") == self.calls:
                return reply["result"]

    def evaluate(self, expression):
        reply = self.call("Runtime.evaluate", expression=expression, awaitPromise=True, returnByValue=True)
        assert "exceptionDetails" not in reply, reply
        return reply["result"].get("value")

    def mouse(self, kind, button, buttons):
        self.call("Input.dispatchMouseEvent", type=kind, x=200, y=200, button=button, buttons=buttons)

    def expect(self, words):
        deadline = time.monotonic() + 120
        while True:
            shown = self.evaluate("document.body?.innerText ?? ''")
            if words in shown:
                return
            assert time.monotonic() < deadline, f"expected {words!r}, but the page shows {shown!r}"
            time.sleep(0.2)


@contextlib.contextmanager
def open_page(width=568, height=400, first=""):
    """Opens the page in a new browser. `first` is JavaScript to run before the page's own."""
    handler = functools.partial(QuietHandler, directory=os.environ["SITE"])
    server = http.server.ThreadingHTTPServer(("127.0.0.1", 0), handler)
    threading.Thread(target=server.serve_forever, daemon=True).start()
    with tempfile.TemporaryDirectory(ignore_cleanup_errors=True) as profile:
        tab = Chromium(profile)
        try:
            tab.call("Emulation.setDeviceMetricsOverride", width=width, height=height, deviceScaleFactor=1, mobile=False)
            tab.call("Page.enable")
            tab.call("Page.addScriptToEvaluateOnNewDocument", source=first)
            tab.call("Page.navigate", url=f"http://127.0.0.1:{server.server_port}/")
            yield tab
        finally:
            tab.process.terminate()
            tab.process.wait()
