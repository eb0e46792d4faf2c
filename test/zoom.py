#!/usr/bin/env python3
# Pinches the built page on an emulated phone. A Stet test can't, since its tab drops the zoom as
# soon as the last finger lifts.
import functools, http.server, json, os, shutil, subprocess, tempfile, threading, time

WIDTH, HEIGHT = 390, 664
LEADER = "header > button[aria-label^=Pick]"


class Phone:
    """A tab in Chromium, which takes its commands on file 3 and answers on file 4."""

    def __init__(self, profile):
        names = [os.environ.get("CHROME"), os.environ.get("CHROME_PATH"), "chromium", "google-chrome"]
        chromium = next(name for name in names if name and shutil.which(name))

        # As in `stet test`, it keeps its own sandbox wherever it can have one.
        is_bare = os.geteuid() == 0 or os.environ.get("STET_NO_BROWSER_SANDBOX") == "1"
        self.browser = subprocess.Popen(
            ["sh", "-c", 'exec "$@" 3<&0 4>&1 >/dev/null 2>&1', "sh", chromium, "--headless",
             "--remote-debugging-pipe", f"--user-data-dir={profile}",
             "--enable-unsafe-webgpu", "--use-webgpu-adapter=swiftshader"] + ["--no-sandbox"] * is_bare,
            stdin=subprocess.PIPE, stdout=subprocess.PIPE)
        self.session, self.sent = {}, 0
        target = self.send("Target.createTarget", url="about:blank")
        self.session = self.send("Target.attachToTarget", flatten=True, **target)
        self.send("Emulation.setDeviceMetricsOverride",
                  width=WIDTH, height=HEIGHT, deviceScaleFactor=1, mobile=True)
        self.send("Emulation.setTouchEmulationEnabled", enabled=True, maxTouchPoints=5)

        # The software GPU is slow, and nothing here looks at the picture.
        self.send("Page.enable")
        self.send("Page.addScriptToEvaluateOnNewDocument", source="GPUQueue.prototype.submit = () => {}")

    def send(self, method, **params):
        self.sent += 1
        command = {"id": self.sent, "method": method, "params": params, **self.session}
        self.browser.stdin.write(json.dumps(command).encode() + b"\0")
        self.browser.stdin.flush()
        while True:
            reply = json.loads(b"".join(iter(self.next_byte, b"\0")))
            if reply.get("id") == self.sent:
                assert "result" in reply, reply
                return reply["result"]

    def next_byte(self):
        byte = self.browser.stdout.read(1)
        assert byte, "Chromium has gone"
        return byte

    def ask(self, script):
        answer = self.send("Runtime.evaluate", expression=script, returnByValue=True, awaitPromise=True)
        return answer["result"].get("value")

    def settle(self, frames=6):
        for _ in range(frames):
            self.ask("new Promise(requestAnimationFrame)")

    def expect(self, script, complaint):
        deadline = time.monotonic() + 20
        while not self.ask(script):
            assert time.monotonic() < deadline, complaint
            time.sleep(0.05)

    def load(self, method, **params):
        self.ask("window.is_stale = true")
        self.send(method, **params)
        self.expect(f"!window.is_stale && !!document.querySelector('{LEADER}')", "the page didn't start")
        self.settle()

    def press(self, button, opens):
        self.ask(f"document.querySelector('{button}').click()")
        self.expect(f"!!document.querySelector('dialog') == {json.dumps(opens)}", f"{button} did nothing")
        self.settle()

    def slide(self, *strokes):
        """Each stroke is one finger's, from one point on the screen to another."""
        for step in range(11):
            # Chromium wants the page's pixels, which grow as it zooms.
            scale, share = self.ask("visualViewport.scale"), step / 10
            fingers = [{"id": k, "x": (x + (to_x - x) * share) / scale, "y": (y + (to_y - y) * share) / scale}
                       for k, ((x, y), (to_x, to_y)) in enumerate(strokes)]
            self.send("Input.dispatchTouchEvent", type="touchMove" if step else "touchStart", touchPoints=fingers)
            self.settle(2)
        self.send("Input.dispatchTouchEvent", type="touchEnd", touchPoints=[])
        self.settle()

    def spread(self, x, y):
        self.slide(((x - 30, y), (x - 130, y)), ((x + 30, y), (x + 130, y)))

    def pinch(self, x, y):
        self.slide(((x - 170, y), (x - 30, y)), ((x + 170, y), (x + 30, y)))

    def view(self):
        """The part of the page that's in sight."""
        return self.ask("(v => [v.offsetLeft, v.offsetTop, v.width, v.height].map(Math.round))(visualViewport)")

    def sees_it_all(self):
        return self.view() == [0, 0, WIDTH, HEIGHT]


def get_the_floor_back(phone, after):
    for _ in range(4):
        if not phone.sees_it_all():
            phone.pinch(195, 330)
    assert phone.sees_it_all(), f"after {after}, pinching the floor only shows {phone.view()}"
    assert phone.ask("!document.querySelector('dialog')"), f"after {after}, a pinch opened something"


def sweep_the_leader(phone):
    place = "(box => [box.x + box.width / 2, box.y])(document.querySelector('.tag').getBoundingClientRect())"
    x, y = phone.ask(place)
    phone.slide(((x, y - 70), (x, y + 60)))
    phone.expect(f"{place}[1] > {y + 20}", "a stroke made no draft under the finger")
    assert phone.sees_it_all(), "a stroke moved the page"


def check(phone, address):
    phone.load("Page.navigate", url=address)
    phone.press(LEADER, opens=True)
    phone.spread(150, 450)
    assert not phone.sees_it_all(), "the panel can't be zoomed"
    phone.press("dialog .primary", opens=False)
    get_the_floor_back(phone, "zooming in on the panel")
    sweep_the_leader(phone)

    # Whatever did the zooming, by however much, and even if the page has been reloaded since.
    for scale in [1.02, 1.5, 5]:
        for reloads in [False, True]:
            phone.send("Emulation.setPageScaleFactor", pageScaleFactor=scale)
            if reloads:
                phone.load("Page.reload")
            phone.settle()
            get_the_floor_back(phone, f"zooming by {scale}")

    # These places keep off the slider, which takes any finger that lands on it.
    for button in [LEADER, ".open-card"]:
        for x, y in [(140, 60), (250, 200), (140, 490), (250, 640)]:
            phone.press(button, opens=True)
            phone.spread(x, y)
            zoomed = phone.view()
            assert not phone.sees_it_all(), f"what {button} opens can't be zoomed at {x}, {y}"
            phone.press("dialog .primary", opens=False)
            phone.slide(((100, 300), (300, 400)))
            assert phone.view() == zoomed or phone.sees_it_all(), "one finger moved the page"
            get_the_floor_back(phone, f"zooming in at {x}, {y} of what {button} opens")

    phone.spread(195, 330)
    assert phone.sees_it_all(), "two fingers zoomed in on a floor that was all in sight"


class Site(http.server.SimpleHTTPRequestHandler):
    def log_message(self, *_):
        pass


def main():
    site = functools.partial(Site, directory=os.environ["SITE"])
    server = http.server.ThreadingHTTPServer(("127.0.0.1", 0), site)
    threading.Thread(target=server.serve_forever, daemon=True).start()
    with tempfile.TemporaryDirectory(ignore_cleanup_errors=True) as profile:
        phone = Phone(profile)
        try:
            check(phone, f"http://127.0.0.1:{server.server_port}")
        finally:
            phone.browser.terminate()
            phone.browser.wait()


if __name__ == "__main__":
    main()
