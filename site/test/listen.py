#!/usr/bin/env python3
# A page test can't hear, so this plays the built site in Chromium, and listens to what comes out.
# The touches and keys are real ones, so the browser holds the sound back as it would for a person.
import contextlib
import http.server
import json
import os
import signal
import subprocess
import tempfile
import threading
import time

# This runs before the page does. It counts the tones that are started, and the samples that reach
# the speakers and aren't silent. With `is_strict`, it's like a phone that ignores a request for
# sound except as a finger lifts or a key goes down. With `rings_on`, a tone never ends by itself.
EAR = """
window.ear = { contexts: [], tones: 0, samples: 0, is_strict: false, rings_on: false };
const counter = `registerProcessor("counter", class extends AudioWorkletProcessor {
  process([[channel]]) {
    const samples = channel?.filter(sample => sample != 0).length;
    if (samples) this.port.postMessage(samples);
    return true;
  }
})`;

window.AudioContext = class extends AudioContext {
  constructor() {
    super();
    ear.contexts.push(this);
    const speakers = this.destination, tap = new GainNode(this);
    Object.defineProperty(this, "destination", { value: tap });
    const module = URL.createObjectURL(new Blob([counter], { type: "text/javascript" }));
    this.tapped = this.audioWorklet.addModule(module).then(() => {
      const node = new AudioWorkletNode(this, "counter");
      node.port.onmessage = message => ear.samples += message.data;
      tap.connect(node).connect(speakers);
      this.is_tapped = true;
    });
  }

  resume() {
    const is_allowed = !ear.is_strict || ["touchend", "click", "keydown"].includes(event?.type);
    return is_allowed ? super.resume() : new Promise(() => {});
  }
};

const { start, stop } = OscillatorNode.prototype;
OscillatorNode.prototype.start = function (when) {
  ear.tones++;
  start.call(this, when);
};

// The counter takes a moment to load, so a tone that starts before then has to wait for it.
OscillatorNode.prototype.stop = function (when) {
  if (ear.rings_on) return;
  this.context.tapped.then(() => stop.call(this, Math.max(when, this.context.currentTime + 0.1)));
};
"""


class Handler(http.server.SimpleHTTPRequestHandler):
    def __init__(self, *args):
        super().__init__(*args, directory=os.environ["SITE"])

    def log_message(self, *args):
        pass


class Browser:
    """Chromium, which takes commands on its file 3 and answers on its file 4."""

    def __init__(self, profile):
        self.process = subprocess.Popen(
            [
                "sh", "-c", 'exec "$@" 3<&0 4>&1 >/dev/null', "sh",
                os.environ.get("CHROME_PATH", "chromium"),
                "--headless",
                # Chromium won't start its own sandbox for root.
                *(["--no-sandbox"] if os.geteuid() == 0 else []),
                "--disable-background-networking",
                "--autoplay-policy=document-user-activation-required",
                "--mute-audio",
                "--remote-debugging-pipe",
                f"--user-data-dir={profile}",
            ],
            stdin=subprocess.PIPE, stdout=subprocess.PIPE, stderr=subprocess.DEVNULL,
        )

    def call(self, method, session=None, **params):
        command = {"id": 1, "method": method, "params": params}
        if session:
            command["sessionId"] = session
        self.process.stdin.write(json.dumps(command).encode() + b"\0")
        self.process.stdin.flush()
        while True:
            text = b"".join(iter(lambda: self.process.stdout.read(1) or b"\0", b"\0"))
            reply = json.loads(text)
            if "id" in reply:
                assert "result" in reply, reply
                return reply["result"]

    def close(self):
        self.process.terminate()
        self.process.wait()


class Phone:
    """The game, on a touch screen that has never shown it before."""

    def __init__(self, browser, address):
        self.browser = browser
        self.visit = browser.call("Target.createBrowserContext")
        target = browser.call("Target.createTarget", url="about:blank", **self.visit)
        self.session = browser.call("Target.attachToTarget", flatten=True, **target)["sessionId"]
        self.call("Page.enable")
        self.call("Page.setBypassCSP", enabled=True)
        self.call("Page.addScriptToEvaluateOnNewDocument", source=EAR)
        self.call("Emulation.setTouchEmulationEnabled", enabled=True)
        self.call("Emulation.setDeviceMetricsOverride",
                  width=667, height=375, deviceScaleFactor=1, mobile=True)
        self.call("Page.navigate", url=address)
        self.wait_until("document.querySelector('#jump')", "the page didn't open")

    def call(self, method, **params):
        return self.browser.call(method, self.session, **params)

    def close(self):
        self.browser.call("Target.disposeBrowserContext", **self.visit)

    def ask(self, expression):
        reply = self.call("Runtime.evaluate",
                          expression=expression, returnByValue=True, awaitPromise=True)
        assert "exceptionDetails" not in reply, reply
        return reply["result"].get("value")

    def wait_until(self, condition, complaint):
        deadline = time.monotonic() + 20
        while not self.ask(f"Boolean({condition})"):
            assert time.monotonic() < deadline, complaint
            time.sleep(0.02)

    # This goes by the game's clock, which runs slow on a busy machine.
    def play_for(self, seconds):
        clock = "parseFloat(document.querySelector('#time').textContent)"
        self.wait_until(f"{clock} >= {self.ask(clock) + seconds}", "the game isn't running")

    def finger_down(self, selector):
        box = self.ask(f"document.querySelector('{selector}').getBoundingClientRect().toJSON()")
        middle = {"x": box["x"] + box["width"] / 2, "y": box["y"] + box["height"] / 2}
        self.call("Input.dispatchTouchEvent", type="touchStart", touchPoints=[middle])

    def finger_up(self):
        self.call("Input.dispatchTouchEvent", type="touchEnd", touchPoints=[])

    def tap(self, selector):
        self.finger_down(selector)
        self.finger_up()

    def press(self, key, code):
        for kind in ["rawKeyDown", "keyUp"]:
            self.call("Input.dispatchKeyEvent", type=kind, key=key, code=code)

    def jump(self):
        self.press(" ", "Space")

    # `how` is "suspend", as for a phone call, or "close", which is for good.
    def stop_sound(self, how):
        self.ask(f"ear.contexts.at(-1).{how}()")

    def start_endless_noise(self):
        self.ask("ear.rings_on = true")
        with self.hears(tones=1):
            self.jump()
        self.ask("ear.rings_on = false")

    def expect_sound_to_work(self):
        self.wait_until("ear.contexts.some(it => it.state == 'running' && it.is_tapped)",
                        "the sound is still held back")

    # Expects this many tones and no other sound, in the steps and in the time that a jump takes.
    @contextlib.contextmanager
    def hears(self, tones):
        self.ask("ear.tones = ear.samples = 0")
        yield
        self.play_for(1.1)
        if tones:
            self.wait_until("ear.samples > 0", "nothing was heard")
        heard = self.ask("[ear.tones, ear.samples > 0]")
        assert heard == [tones, tones > 0], f"expected {tones} tones, but [tones, sound] is {heard}"


def first_touch_is_jump(phone):
    with phone.hears(tones=0):
        phone.finger_down("#jump")
        phone.play_for(0.1)
        phone.finger_up()
        phone.expect_sound_to_work()
    with phone.hears(tones=1):
        phone.tap("#jump")


def first_touch_is_jump_on_a_strict_phone(phone):
    phone.ask("ear.is_strict = true")
    first_touch_is_jump(phone)


def first_touch_makes_no_noise(phone):
    phone.tap("#steer")
    phone.expect_sound_to_work()


def first_key_is_jump(phone):
    with phone.hears(tones=1):
        phone.jump()


def any_touch_or_key_brings_the_sound_back(phone):
    phone.ask("ear.is_strict = true")
    with phone.hears(tones=1):
        phone.jump()
    for how in ["suspend", "close"]:
        for step in [
            lambda: phone.tap("#steer"),
            lambda: phone.tap(".stage"),
            lambda: phone.press("x", "KeyX"),
            lambda: phone.press("h", "KeyH"),
            # The help is open for these.
            lambda: phone.press("x", "KeyX"),
            lambda: phone.tap("dialog h2"),
        ]:
            phone.stop_sound(how)
            step()
            phone.expect_sound_to_work()
        phone.ask("document.querySelector('dialog footer button').click()")
        with phone.hears(tones=1):
            phone.jump()


def noises_are_dropped_while_the_sound_is_stopped(phone):
    with phone.hears(tones=1):
        phone.jump()

    # She jumps again each time that she lands, with no new touch.
    phone.finger_down("#jump")
    phone.play_for(0.3)
    phone.stop_sound("suspend")
    phone.play_for(0.3)
    with phone.hears(tones=0):
        phone.play_for(1)

    # A pause lets go of the pad, and here it's the browser that brings the sound back.
    phone.ask("""document.querySelector("[aria-label='Pause']").click()""")
    with phone.hears(tones=0):
        phone.ask("ear.contexts.at(-1).resume()")
        phone.ask("document.querySelector('.notice button').click()")


def a_noise_that_is_cut_off_is_not_finished_later(phone):
    phone.start_endless_noise()
    phone.stop_sound("suspend")
    phone.play_for(0.3)
    with phone.hears(tones=0):
        phone.tap(".stage")
        phone.expect_sound_to_work()


def a_muted_game_is_silent(phone):
    with phone.hears(tones=0):
        phone.press("m", "KeyM")
        phone.jump()
    with phone.hears(tones=1):
        phone.press("m", "KeyM")
        phone.jump()


def muting_cuts_off_a_noise(phone):
    phone.start_endless_noise()
    phone.tap("[aria-label=Mute]")
    phone.play_for(0.5)
    with phone.hears(tones=0):
        phone.jump()


CASES = [
    first_touch_is_jump,
    first_touch_is_jump_on_a_strict_phone,
    first_touch_makes_no_noise,
    first_key_is_jump,
    any_touch_or_key_brings_the_sound_back,
    noises_are_dropped_while_the_sound_is_stopped,
    a_noise_that_is_cut_off_is_not_finished_later,
    a_muted_game_is_silent,
    muting_cuts_off_a_noise,
]

signal.signal(signal.SIGALRM, lambda *_: exit("Chromium took too long"))
signal.alarm(300)
server = http.server.ThreadingHTTPServer(("127.0.0.1", 0), Handler)
address = f"http://127.0.0.1:{server.server_port}/"
threading.Thread(target=server.serve_forever, daemon=True).start()
failures = []
with tempfile.TemporaryDirectory(ignore_cleanup_errors=True) as profile:
    with contextlib.closing(Browser(profile)) as browser:
        for case in CASES:
            with contextlib.closing(Phone(browser, address)) as phone:
                try:
                    case(phone)
                except AssertionError as error:
                    failures.append(f"{case.__name__}: {error}")

if failures:
    raise SystemExit("\n".join(failures))
