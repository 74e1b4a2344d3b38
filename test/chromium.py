"""Opens the built site in Chromium, for the scripts beside this file."""
import contextlib, fcntl, functools, http.server, json, os, shutil, subprocess, sys, tempfile, threading, time


class QuietHandler(http.server.SimpleHTTPRequestHandler):
    def log_message(self, *_):
        pass


class Tab:
    """Drives Chromium through its debugging pipe, which it expects on descriptors 3 and 4."""

    def __init__(self, chromium, profile):
        (its_input, self.output), (self.input, its_output) = os.pipe(), os.pipe()
        ends = [fcntl.fcntl(end, fcntl.F_DUPFD_CLOEXEC, 5) for end in (its_input, its_output)]
        flags = ["--headless", "--remote-debugging-pipe", f"--user-data-dir={profile}"]
        self.process = subprocess.Popen(
            [chromium, *flags, *(["--no-sandbox"] if os.geteuid() == 0 else [])],
            preexec_fn=lambda: (os.dup2(ends[0], 3), os.dup2(ends[1], 4)),
            close_fds=False, stderr=subprocess.DEVNULL)
        for end in (its_input, its_output, *ends):
            os.close(end)
        self.calls, self.unread, self.session = 0, b"", {}
        target = self.call("Target.createTarget", url="about:blank")
        self.session = self.call("Target.attachToTarget", flatten=True, **target)
        self.call("Page.enable")

    def call(self, method, **params):
        self.calls += 1
        request = {"id": self.calls, "method": method, "params": params, **self.session}
        os.write(self.output, json.dumps(request).encode() + b"\0")
        while True:
            while b"\0" not in self.unread:
                self.unread += os.read(self.input, 1 << 16) or sys.exit("Chromium has quit")
            message, self.unread = self.unread.split(b"\0", 1)
            if json.loads(message).get("id") == self.calls:
                return json.loads(message)["result"]

    def until(self, expression):
        deadline = time.monotonic() + 30
        while time.monotonic() < deadline:
            result = self.call("Runtime.evaluate", expression=expression, returnByValue=True)
            if value := result["result"].get("value"):
                return value
            time.sleep(0.05)
        sys.exit(f"gave up waiting for {expression}")

    def press(self, selector, label=""):
        self.until(f"""[...document.querySelectorAll({json.dumps(selector)})].some(it =>
          it.matches(":enabled") && it.innerText.includes({json.dumps(label)}) && !it.click())""")

    def close(self):
        self.session = {}
        self.call("Browser.close")
        self.process.wait()


@contextlib.contextmanager
def open_site(preload):
    """Gives a blank tab and the site's address. `preload` is JavaScript to run before each page."""
    names = [os.environ.get("CHROME_PATH"), "chromium", "chromium-browser", "google-chrome"]
    chromium = next(filter(None, (name and shutil.which(name) for name in names)), None)
    if not chromium:
        with open(os.environ["SKIP_FILE"], "w") as reason:
            reason.write("Chromium isn't installed")
        sys.exit(0)

    handler = functools.partial(QuietHandler, directory=os.environ["SITE"])
    server = http.server.ThreadingHTTPServer(("127.0.0.1", 0), handler)
    threading.Thread(target=server.serve_forever, daemon=True).start()
    with tempfile.TemporaryDirectory(ignore_cleanup_errors=True) as profile:
        tab = Tab(chromium, profile)
        try:
            tab.call("Page.addScriptToEvaluateOnNewDocument", source=preload)
            yield tab, f"http://127.0.0.1:{server.server_port}/"
        finally:
            tab.close()
