"""Drives the built page in Chromium, for what test_tabs can't give it: a pen, and larger type."""
import contextlib, fcntl, functools, http.server, json, os, shutil, subprocess, sys, tempfile
import threading, time


class Files(http.server.SimpleHTTPRequestHandler):
    def log_message(self, *_):
        pass


class Tab:
    def __init__(self, commands, replies, url):
        self.commands, self.replies, self.url = commands, replies, url
        self.sent, self.unread, self.session = 0, b"", {}
        target = self.call("Target.createTarget", url="about:blank")
        self.session = self.call("Target.attachToTarget", flatten=True, **target)
        self.call("Emulation.setFocusEmulationEnabled", enabled=True)

    def call(self, method, **params):
        self.sent += 1
        command = {"id": self.sent, "method": method, "params": params, **self.session}
        os.write(self.commands, json.dumps(command).encode() + b"\0")
        while True:
            while b"\0" not in self.unread:
                self.unread += os.read(self.replies, 1 << 16) or sys.exit("Chromium has gone")
            message, self.unread = self.unread.split(b"\0", 1)
            reply = json.loads(message)
            if reply.get("id") == self.sent:
                assert "error" not in reply, reply
                return reply["result"]

    def run(self, script):
        reply = self.call(
            "Runtime.evaluate", expression=script, returnByValue=True, awaitPromise=True
        )
        assert "exceptionDetails" not in reply, reply
        return reply["result"].get("value")

    def settle(self):
        self.run("new Promise(done => requestAnimationFrame(() => requestAnimationFrame(done)))")

    def load(self, path, selector):
        self.call("Page.navigate", url=self.url + path)
        deadline = time.monotonic() + 60
        while not self.run(f"document.readyState == 'complete' && {matches(selector)}.length"):
            assert time.monotonic() < deadline, f"{path} didn't load"
            time.sleep(0.02)

    def visit(self, width, height, day=1, is_phone=False, type_size=16, **stored):
        """A fresh visit, by someone who has sat through the earlier days without a yawn."""
        self.call(
            "Emulation.setDeviceMetricsOverride",
            width=width, height=height, deviceScaleFactor=1, mobile=is_phone,
        )
        self.call("Emulation.setTouchEmulationEnabled", enabled=is_phone)
        self.call("Page.setFontSizes", fontSizes={"standard": type_size})
        self.load("/icon.svg", ":root:not(html)")
        stored = {"diary": json.dumps({"best_yawns": [[]] * (day - 1)}), **stored}
        self.run(f"localStorage.clear(); Object.assign(localStorage, {json.dumps(stored)}); 0")
        self.load("/", ".the-button")
        self.settle()

    def texts(self, selector):
        return self.run(f"{matches(selector)}.map(it => it.textContent)")

    def boxes(self, selector):
        return self.run(f"{matches(selector)}.map(it => it.getBoundingClientRect().toJSON())")

    def box(self, selector):
        [box] = self.boxes(selector)
        return box


def matches(selector):
    return f"[...document.querySelectorAll({json.dumps(selector)})]"


@contextlib.contextmanager
def open_tab():
    names = [os.environ.get("CHROME"), os.environ.get("CHROME_PATH"), "chromium", "google-chrome"]
    program = next((name for name in names if name and shutil.which(name)), None)
    assert program, "this needs Chromium, on PATH or in CHROME_PATH"
    files = functools.partial(Files, directory=os.environ["SITE"])
    server = http.server.ThreadingHTTPServer(("127.0.0.1", 0), files)
    (its_commands, commands), (replies, its_replies) = os.pipe(), os.pipe()

    # Chromium reads its commands from file 3, and replies on file 4.
    def connect():
        ends = [fcntl.fcntl(end, fcntl.F_DUPFD, 5) for end in (its_commands, its_replies)]
        os.dup2(ends[0], 3)
        os.dup2(ends[1], 4)

    with tempfile.TemporaryDirectory(ignore_cleanup_errors=True) as profile:
        flags = ["--headless", "--remote-debugging-pipe", f"--user-data-dir={profile}"]
        if os.geteuid() == 0:
            flags.append("--no-sandbox")
        browser = subprocess.Popen(
            [program, *flags], preexec_fn=connect, close_fds=False, stderr=subprocess.DEVNULL
        )
        os.close(its_replies)
        threading.Thread(target=server.serve_forever, daemon=True).start()
        try:
            yield Tab(commands, replies, f"http://127.0.0.1:{server.server_port}")
        finally:
            browser.terminate()
            browser.wait()
