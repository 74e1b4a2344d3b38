#!/usr/bin/env python3
"""Checks in Chromium that buttons can be read, since a page test can't see colors."""
import fcntl, functools, http.server, json, os, shutil, subprocess, sys, tempfile, threading, time

# The words that each enabled button shows, and their contrast with what's behind them.
READ_BUTTONS = """selector => {
  const pen = new OffscreenCanvas(1, 1).getContext("2d");
  const luminance = layers => {
    for (const color of ["white", ...layers]) { pen.fillStyle = color; pen.fillRect(0, 0, 1, 1); }
    const [r, g, b] = [...pen.getImageData(0, 0, 1, 1).data].map(n => n / 255)
      .map(n => n <= 0.04045 ? n / 12.92 : ((n + 0.055) / 1.055) ** 2.4);
    return 0.2126 * r + 0.7152 * g + 0.0722 * b + 0.05;
  };
  const behind = it => it ? [...behind(it.parentElement), getComputedStyle(it).backgroundColor] : [];
  return [...document.querySelectorAll(selector)].filter(it => !it.matches(":disabled")).map(it => {
    const style = getComputedStyle(it), added = getComputedStyle(it, "::after").content;
    const words = (style.fontSize == "0px" ? "" : it.innerText) + (added[0] == '"' ? JSON.parse(added) : "");
    const ratio = luminance([...behind(it), style.color]) / luminance(behind(it));
    return [words.trim(), Math.max(ratio, 1 / ratio)];
  });
}"""
FILL_STORAGE = "Storage.prototype.setItem = () => { throw new DOMException('', 'QuotaExceededError') }"
NOTICE_BUTTONS = "[role=alert] button, .toast button"


class QuietHandler(http.server.SimpleHTTPRequestHandler):
    def log_message(self, *_):
        pass


class Tab:
    """Drives Chromium through its debugging pipe, which it expects on descriptors 3 and 4."""

    def __init__(self, chromium, profile):
        (its_input, self.output), (self.input, its_output) = os.pipe(), os.pipe()
        ends = [fcntl.fcntl(end, fcntl.F_DUPFD_CLOEXEC, 5) for end in (its_input, its_output)]
        flags = ["--headless", "--remote-debugging-pipe", f"--user-data-dir={profile}"]
        self.process = subprocess.Popen(
            [chromium, *flags, *(["--no-sandbox"] if os.geteuid() == 0 else [])],
            preexec_fn=lambda: (os.dup2(ends[0], 3), os.dup2(ends[1], 4)),
            close_fds=False, stderr=subprocess.DEVNULL)
        for end in (its_input, its_output, *ends):
            os.close(end)
        self.calls, self.unread, self.session = 0, b"", {}
        target = self.call("Target.createTarget", url="about:blank")
        self.session = self.call("Target.attachToTarget", flatten=True, **target)
        self.call("Page.enable")

    def call(self, method, **params):
        self.calls += 1
        request = {"id": self.calls, "method": method, "params": params, **self.session}
        os.write(self.output, json.dumps(request).encode() + b"\0")
        while True:
            while b"\0" not in self.unread:
                self.unread += os.read(self.input, 1 << 16) or sys.exit("Chromium has quit")
            message, self.unread = self.unread.split(b"\0", 1)
            if json.loads(message).get("id") == self.calls:
                return json.loads(message)["result"]

    def until(self, expression):
        deadline = time.monotonic() + 30
        while time.monotonic() < deadline:
            result = self.call("Runtime.evaluate", expression=expression, returnByValue=True)
            if value := result["result"].get("value"):
                return value
            time.sleep(0.05)
        sys.exit(f"gave up waiting for {expression}")

    def press(self, selector, label=""):
        self.until(f"""[...document.querySelectorAll({json.dumps(selector)})].some(it =>
          it.matches(":enabled") && it.innerText.includes({json.dumps(label)}) && !it.click())""")

    def buttons(self, selector):
        self.until(f"document.querySelector({json.dumps(selector)}) != null")
        time.sleep(0.5)  # A button's colors fade in.
        return self.until(f"({READ_BUTTONS})({json.dumps(selector)})")

    def close(self):
        self.session = {}
        self.call("Browser.close")
        self.process.wait()


def faults_in(tab):
    faults = []

    def look(where):
        for words, contrast in tab.buttons(NOTICE_BUTTONS):
            if words != "Dismiss" or contrast < 4.5:
                faults.append(f"{where}, a notice's button has {words!r}, at a contrast of {contrast:.1f}")
        for words, contrast in tab.buttons(f"button:not({NOTICE_BUTTONS})"):
            if contrast < 4.5:
                faults.append(f"{where}, {words!r} has a contrast of {contrast:.1f}")

    tab.press("button", "Throw in the rest")
    tab.press(".shelved[aria-pressed=false]")  # The thirteenth thing gets a toast.
    tab.buttons(".toast button")
    look("packing")
    for label in ["Check it in", "Take the last suitcase", "Start the week", "Go empty-handed"]:
        tab.press("button", label)
        look(f"after {label}")
    tab.press("button", "Start over")
    look("with a dialog open")
    return faults


def main():
    names = [os.environ.get("CHROME_PATH"), "chromium", "chromium-browser", "google-chrome"]
    chromium = next(filter(None, (name and shutil.which(name) for name in names)), None)
    if not chromium:
        with open(os.environ["SKIP_FILE"], "w") as reason:
            reason.write("Chromium isn't installed")
        return

    handler = functools.partial(QuietHandler, directory=os.environ["SITE"])
    server = http.server.ThreadingHTTPServer(("127.0.0.1", 0), handler)
    threading.Thread(target=server.serve_forever, daemon=True).start()
    faults = []
    with tempfile.TemporaryDirectory(ignore_cleanup_errors=True) as profile:
        tab = Tab(chromium, profile)
        try:
            tab.call("Page.addScriptToEvaluateOnNewDocument", source=FILL_STORAGE)
            for width, height in [(390, 844), (1280, 720)]:
                tab.call("Emulation.setDeviceMetricsOverride",
                         width=width, height=height, deviceScaleFactor=1, mobile=False)
                tab.call("Page.navigate", url=f"http://127.0.0.1:{server.server_port}/?{width}")
                faults += [f"At {width} wide, {fault}" for fault in faults_in(tab)]
        finally:
            tab.close()
    if faults:
        sys.exit("\n".join(faults))


main()
