#!/usr/bin/env python3
# A page test can't hear, so this plays the built site in Chromium, and listens to what comes out.
# The touches and keys are real ones, so the browser holds the sound back as it would for a person.
import contextlib
import http.server
import json
import os
import signal
import subprocess
import tempfile
import threading
import time

# This runs before the page does. It counts the tones that are started, and the samples that reach
# the speakers and aren't silent.
EAR = """
window.ear = { contexts: [], tones: 0, samples: 0 };
const counter = `registerProcessor("counter", class extends AudioWorkletProcessor {
  process([[channel]]) {
    const samples = channel?.filter(sample => sample != 0).length;
    if (samples) this.port.postMessage(samples);
    return true;
  }
})`;

window.AudioContext = class extends AudioContext {
  constructor() {
    super();
    ear.contexts.push(this);
    const speakers = this.destination, tap = new GainNode(this);
    Object.defineProperty(this, "destination", { value: tap });
    this.audioWorklet.addModule(URL.createObjectURL(new Blob([counter], { type: "text/javascript" })))
      .then(() => {
        const node = new AudioWorkletNode(this, "counter");
        node.port.onmessage = message => ear.samples += message.data;
        tap.connect(node).connect(speakers);
        this.is_tapped = true;
      });
  }
};

const { start } = OscillatorNode.prototype;
OscillatorNode.prototype.start = function (when) {
  ear.tones++;
  start.call(this, when);
};
"""


class Handler(http.server.SimpleHTTPRequestHandler):
    def __init__(self, *args):
        super().__init__(*args, directory=os.environ["SITE"])

    def log_message(self, *args):
        pass


class Browser:
    """Chromium, which takes commands on its file 3 and answers on its file 4."""

    def __init__(self, profile):
        self.process = subprocess.Popen(
            [
                "sh", "-c", 'exec "$@" 3<&0 4>&1 >/dev/null', "sh",
                os.environ.get("CHROME_PATH", "chromium"),
                "--headless",
                # Chromium won't start its own sandbox for root.
                *(["--no-sandbox"] if os.geteuid() == 0 else []),
                "--disable-background-networking",
                "--autoplay-policy=document-user-activation-required",
                "--mute-audio",
                "--remote-debugging-pipe",
                f"--user-data-dir={profile}",
            ],
            stdin=subprocess.PIPE, stdout=subprocess.PIPE, stderr=subprocess.DEVNULL,
        )

    def call(self, method, session=None, **params):
        command = {"id": 1, "method": method, "params": params}
        if session:
            command["sessionId"] = session
        self.process.stdin.write(json.dumps(command).encode() + b"\0")
        self.process.stdin.flush()
        while True:
            text = b"".join(iter(lambda: self.process.stdout.read(1) or b"\0", b"\0"))
            reply = json.loads(text)
            if "id" in reply:
                assert "result" in reply, reply
                return reply["result"]

    def close(self):
        self.process.terminate()
        self.process.wait()


class Phone:
    """The game, on a touch screen that has never shown it before."""

    def __init__(self, browser, address):
        self.browser = browser
        self.visit = browser.call("Target.createBrowserContext")
        target = browser.call("Target.createTarget", url="about:blank", **self.visit)
        self.session = browser.call("Target.attachToTarget", flatten=True, **target)["sessionId"]
        self.call("Page.enable")
        self.call("Page.setBypassCSP", enabled=True)
        self.call("Page.addScriptToEvaluateOnNewDocument", source=EAR)
        self.call("Emulation.setTouchEmulationEnabled", enabled=True)
        self.call("Emulation.setDeviceMetricsOverride",
                  width=667, height=375, deviceScaleFactor=1, mobile=True)
        self.call("Page.navigate", url=address)
        self.wait_until("document.querySelector('#jump')", "the page didn't open")

    def call(self, method, **params):
        return self.browser.call(method, self.session, **params)

    def close(self):
        self.browser.call("Target.disposeBrowserContext", **self.visit)

    def ask(self, expression):
        reply = self.call("Runtime.evaluate",
                          expression=expression, returnByValue=True, awaitPromise=True)
        assert "exceptionDetails" not in reply, reply
        return reply["result"].get("value")

    def wait_until(self, condition, complaint):
        deadline = time.monotonic() + 20
        while not self.ask(f"Boolean({condition})"):
            assert time.monotonic() < deadline, complaint
            time.sleep(0.02)

    # This goes by the game's clock, which runs slow on a busy machine.
    def play_for(self, seconds):
        clock = "parseFloat(document.querySelector('#time').textContent)"
        self.wait_until(f"{clock} >= {self.ask(clock) + seconds}", "the game isn't running")

    def finger_down(self, selector):
        box = self.ask(f"document.querySelector('{selector}').getBoundingClientRect().toJSON()")
        middle = {"x": box["x"] + box["width"] / 2, "y": box["y"] + box["height"] / 2}
        self.call("Input.dispatchTouchEvent", type="touchStart", touchPoints=[middle])

    def finger_up(self):
        self.call("Input.dispatchTouchEvent", type="touchEnd", touchPoints=[])

    def tap(self, selector):
        self.finger_down(selector)
        self.finger_up()

    def expect_sound_to_work(self):
        self.wait_until("ear.contexts.some(it => it.state == 'running' && it.is_tapped)",
                        "the sound is still held back")

    # Expects this many tones and no other sound, in the steps and in the time that a jump takes.
    @contextlib.contextmanager
    def hears(self, tones):
        self.ask("ear.tones = ear.samples = 0")
        yield
        self.play_for(1.1)
        if tones:
            self.wait_until("ear.samples > 0", "nothing was heard")
        heard = self.ask("[ear.tones, ear.samples > 0]")
        assert heard == [tones, tones > 0], f"expected {tones} tones, but [tones, sound] is {heard}"


def first_touch_is_jump(phone):
    with phone.hears(tones=0):
        phone.finger_down("#jump")
        phone.play_for(0.1)
        phone.finger_up()
        phone.expect_sound_to_work()
    with phone.hears(tones=1):
        phone.tap("#jump")


CASES = [first_touch_is_jump]

signal.signal(signal.SIGALRM, lambda *_: exit("Chromium took too long"))
signal.alarm(300)
server = http.server.ThreadingHTTPServer(("127.0.0.1", 0), Handler)
threading.Thread(target=server.serve_forever, daemon=True).start()
failures = []
with tempfile.TemporaryDirectory(ignore_cleanup_errors=True) as profile:
    with contextlib.closing(Browser(profile)) as browser:
        for case in CASES:
            with contextlib.closing(Phone(browser, f"http://127.0.0.1:{server.server_port}/")) as phone:
                try:
                    case(phone)
                except AssertionError as error:
                    failures.append(f"{case.__name__}: {error}")

if failures:
    raise SystemExit("\n".join(failures))
