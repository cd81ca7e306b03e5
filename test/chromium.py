"""Opens the built page in Chromium, for the scripts beside this file."""
import functools, http.server, json, os, shutil, signal, subprocess, sys, tempfile, threading, time


class Files(http.server.SimpleHTTPRequestHandler):
    def log_message(self, *_):
        pass


class Tab:
    """Chromium's debugging protocol, which is JSON over its descriptors 3 and 4."""

    def __init__(self, chromium, port):
        self.chromium, self.port, self.session, self.unread = chromium, port, {}, b""
        target = self.call("Target.createTarget", url="about:blank")
        self.session = self.call("Target.attachToTarget", flatten=True, **target)

    def call(self, method, **params):
        request = {"id": 1, "method": method, "params": params, **self.session}
        self.chromium.stdin.write(json.dumps(request).encode() + b"\0")
        self.chromium.stdin.flush()
        while True:
            while b"\0" not in self.unread:
                more = self.chromium.stdout.read1()
                assert more, "Chromium has gone"
                self.unread += more
            message, self.unread = self.unread.split(b"\0", 1)
            reply = json.loads(message)
            assert "error" not in reply, reply
            if "id" in reply:
                return reply["result"]

    def evaluate(self, script):
        return self.call("Runtime.evaluate", expression=script, awaitPromise=True)["result"].get("value")

    def move(self, device, place):
        self.call("Input.dispatchMouseEvent", type="mouseMoved", pointerType=device, x=place[0], y=place[1])

    def tap(self, device, place):
        self.move(device, place)
        for step in ["mousePressed", "mouseReleased"]:
            self.call("Input.dispatchMouseEvent", type=step, pointerType=device, x=place[0], y=place[1],
                      button="left", clickCount=1)

    def press(self, label):
        self.evaluate(f"[...document.querySelectorAll('button, label')].find(b => b.innerText == '{label}').click()")

    def settle(self):
        """Gives the page some frames to answer."""
        for _ in range(3):
            self.evaluate("new Promise(requestAnimationFrame)")

    def resize(self, width, height, pixel_ratio):
        self.call("Emulation.setDeviceMetricsOverride", width=width, height=height, mobile=False,
                  deviceScaleFactor=pixel_ratio)

    def open_jar(self):
        self.call("Page.navigate", url=f"http://127.0.0.1:{self.port}/?jar=1")
        while not self.evaluate("document.querySelector('#jar') !== null"):
            time.sleep(0.2)


def run(check):
    """Serves the built site, and calls `check` with a tab."""
    names = [os.environ.get("CHROME"), os.environ.get("CHROME_PATH"), "chromium", "google-chrome"]
    program = next((name for name in names if name and shutil.which(name)), None)
    if program is None:
        with open(os.environ["SKIP_FILE"], "w") as reason:
            reason.write("there's no Chromium")
        return

    signal.signal(signal.SIGALRM, lambda *_: sys.exit("the page took too long"))
    signal.alarm(600)
    files = functools.partial(Files, directory=os.environ["SITE"])
    server = http.server.ThreadingHTTPServer(("127.0.0.1", 0), files)
    threading.Thread(target=server.serve_forever, daemon=True).start()

    with tempfile.TemporaryDirectory(ignore_cleanup_errors=True) as profile:
        flags = ["--headless", "--remote-debugging-pipe", f"--user-data-dir={profile}",
                 "--disable-background-networking", "--enable-unsafe-webgpu", "--enable-features=Vulkan",
                 "--use-webgpu-adapter=swiftshader", "--use-vulkan=swiftshader", "--use-angle=swiftshader"]
        # Chromium has no sandbox for root, and only opens this project's page here.
        if os.geteuid() == 0:
            flags.append("--no-sandbox")
        command = ["sh", "-c", 'exec "$@" 3<&0 4>&1 </dev/null >/dev/null 2>&1', "sh", program, *flags]
        with subprocess.Popen(command, stdin=subprocess.PIPE, stdout=subprocess.PIPE) as chromium:
            try:
                check(Tab(chromium, server.server_port))
            finally:
                chromium.terminate()
