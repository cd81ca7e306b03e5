#!/usr/bin/env python3
"""Reads a tube with a pen and a mouse in the built page.

A page test has no pen, so this drives Chromium.
"""
import functools, http.server, itertools, json, os, shutil, signal, subprocess, sys, tempfile, threading, time

# In a window of this size, the picture has two pixels to each of the world's units.
WIDTH, HEIGHT = 524, 224
SKIN, AIR, PANEL = (375, 186), (412, 20), (150, 100)
TUBES = {SKIN: "Copper tube", AIR: None}


class Files(http.server.SimpleHTTPRequestHandler):
    def log_message(self, *_):
        pass


class Tab:
    """Chromium's debugging protocol, which is JSON over its descriptors 3 and 4."""

    def __init__(self, chromium):
        self.chromium, self.session = chromium, {}
        target = self.call("Target.createTarget", url="about:blank")
        self.session = self.call("Target.attachToTarget", flatten=True, **target)

    def call(self, method, **params):
        request = {"id": 1, "method": method, "params": params, **self.session}
        self.chromium.stdin.write(json.dumps(request).encode() + b"\0")
        self.chromium.stdin.flush()
        while True:
            message = b""
            while (byte := self.chromium.stdout.read(1)) != b"\0":
                assert byte, "Chromium has gone"
                message += byte
            reply = json.loads(message)
            assert "error" not in reply, reply
            if "id" in reply:
                return reply["result"]

    def evaluate(self, script):
        return self.call("Runtime.evaluate", expression=script, awaitPromise=True)["result"].get("value")

    def move(self, device, place):
        self.call("Input.dispatchMouseEvent", type="mouseMoved", pointerType=device, x=place[0], y=place[1])

    def tap(self, device, place):
        self.move(device, place)
        for step in ["mousePressed", "mouseReleased"]:
            self.call("Input.dispatchMouseEvent", type=step, pointerType=device, x=place[0], y=place[1],
                      button="left", clickCount=1)

    def reading(self):
        """The name of the tube that's being read, once the page has had some frames to answer."""
        for _ in range(3):
            self.evaluate("new Promise(requestAnimationFrame)")
        return self.evaluate("document.querySelector('#probe h2')?.firstChild.textContent")


def check(tab):
    """Either one reads what it hovers over. Once it has left, only a pen's last tap is still read."""
    for device in ["pen", "mouse"]:
        kept = None
        for tapped, hovered in itertools.product([None, SKIN, None, AIR, SKIN], [None, SKIN, AIR]):
            case = f"a {device} that tapped {tapped} and then hovered over {hovered}"
            if tapped:
                tab.tap(device, tapped)
                kept = TUBES[tapped] if device == "pen" else None
                assert tab.reading() == TUBES[tapped], case
            if hovered:
                tab.move(device, hovered)
                assert tab.reading() == TUBES[hovered], case
            if tapped or hovered:
                tab.move(device, PANEL)
                assert tab.reading() == kept, f"{case} and left"


def open_jar(tab, port):
    # Coarse pixels are quicker to draw in software.
    tab.call("Emulation.setDeviceMetricsOverride", width=WIDTH, height=HEIGHT, mobile=False,
             deviceScaleFactor=0.25)
    tab.call("Page.navigate", url=f"http://127.0.0.1:{port}/?jar=1")
    while not tab.evaluate("document.querySelector('#jar') !== null"):
        time.sleep(0.2)
    for label in ["Pause", "Look"]:
        tab.evaluate(f"[...document.querySelectorAll('button')].find(b => b.innerText == '{label}').click()")


def main():
    names = [os.environ.get("CHROME"), os.environ.get("CHROME_PATH"), "chromium", "google-chrome"]
    program = next((name for name in names if name and shutil.which(name)), None)
    if program is None:
        with open(os.environ["SKIP_FILE"], "w") as reason:
            reason.write("there's no Chromium")
        return

    signal.signal(signal.SIGALRM, lambda *_: sys.exit("the page took too long"))
    signal.alarm(600)
    files = functools.partial(Files, directory=os.environ["SITE"])
    server = http.server.ThreadingHTTPServer(("127.0.0.1", 0), files)
    threading.Thread(target=server.serve_forever, daemon=True).start()

    with tempfile.TemporaryDirectory(ignore_cleanup_errors=True) as profile:
        flags = ["--headless", "--remote-debugging-pipe", f"--user-data-dir={profile}",
                 "--disable-background-networking", "--enable-unsafe-webgpu", "--enable-features=Vulkan",
                 "--use-webgpu-adapter=swiftshader", "--use-vulkan=swiftshader", "--use-angle=swiftshader"]
        # Chromium has no sandbox for root, and only opens this project's page here.
        if os.geteuid() == 0:
            flags.append("--no-sandbox")
        command = ["sh", "-c", 'exec "$@" 3<&0 4>&1 </dev/null >/dev/null 2>&1', "sh", program, *flags]
        with subprocess.Popen(command, stdin=subprocess.PIPE, stdout=subprocess.PIPE) as chromium:
            try:
                tab = Tab(chromium)
                open_jar(tab, server.server_port)
                check(tab)
            finally:
                chromium.terminate()


main()
