#!/usr/bin/env python3
# A browser wipes its canvases when it loses the GPU, and then tells the page to paint them again.
# A page test can't wipe a canvas, so this does that to the built site, in Chromium.
import http.server
import json
import os
import queue
import subprocess
import tempfile
import threading

# This page holds the game in a frame, and posts back the canvases that stayed blank.
PROBE = b"""<!doctype html><iframe src="/" width="1280" height="800"></iframe><script type="module">
const game = () => frames[0].document;
const is_painted = canvas =>
  canvas.getContext("2d").getImageData(0, 0, canvas.width, canvas.height).data.some(byte => byte);

async function comes_true(condition) {
  for (let tries = 0; tries < 100 && !condition(); tries++) {
    await new Promise(resume => setTimeout(resume, 100));
  }
  return condition();
}

async function left_blank() {
  const rooms_button = () => game().querySelector("[aria-label='Choose a room']");
  if (!await comes_true(rooms_button)) return ["the whole page"];
  rooms_button().click();

  // With the rooms' pictures open, this is every canvas that the page has.
  const canvases = () => [...game().querySelectorAll("canvas")];
  const is_ready = () => game().querySelector("dialog canvas") && canvases().every(is_painted);
  if (!await comes_true(is_ready)) return ["a canvas that was never painted"];

  for (const canvas of canvases()) {
    canvas.getContext("2d").reset();
    canvas.dispatchEvent(new Event("contextrestored"));
  }
  await comes_true(is_ready);
  return canvases().filter(canvas => !is_painted(canvas)).map(canvas => canvas.id || "a picture");
}

const body = JSON.stringify(await left_blank().catch(error => [`${error}`]));
fetch("/probe", { method: "POST", body });
</script>"""

reports = queue.Queue()


class Handler(http.server.SimpleHTTPRequestHandler):
    def __init__(self, *args):
        super().__init__(*args, directory=os.environ["SITE"])

    def do_GET(self):
        if self.path != "/probe":
            return super().do_GET()
        self.send_response(200)
        self.send_header("Content-Type", "text/html")
        self.end_headers()
        self.wfile.write(PROBE)

    def do_POST(self):
        reports.put(json.loads(self.rfile.read(int(self.headers["Content-Length"]))))
        self.send_response(204)
        self.end_headers()

    def log_message(self, *args):
        pass


server = http.server.ThreadingHTTPServer(("127.0.0.1", 0), Handler)
threading.Thread(target=server.serve_forever, daemon=True).start()
with tempfile.TemporaryDirectory(ignore_cleanup_errors=True) as profile:
    chromium = subprocess.Popen(
        [
            os.environ.get("CHROME_PATH", "chromium"),
            "--headless",
            # Chromium won't start its own sandbox for root.
            *(["--no-sandbox"] if os.geteuid() == 0 else []),
            "--disable-background-networking",
            "--remote-debugging-port=0",
            f"--user-data-dir={profile}",
            f"http://127.0.0.1:{server.server_port}/probe",
        ],
        stderr=subprocess.DEVNULL,
    )
    try:
        blank = reports.get(timeout=90)
    finally:
        chromium.terminate()
        chromium.wait()

if blank:
    raise SystemExit(f"Left blank: {', '.join(blank)}")
