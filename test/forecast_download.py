#!/usr/bin/env python3
# The forecast's worker is downloaded after the page. While any of its files is missing, the page
# has to say so, and once they're back it has to give the figures. A page test can't lose those files.
import functools, http.server, os, queue, shutil, signal, subprocess, sys, tempfile, threading, time

site = os.environ["SITE"]
chromium = os.environ.get("CHROME_PATH") or shutil.which("chromium")
if not chromium:
    with open(os.environ["SKIP_FILE"], "w") as reason:
        reason.write("there's no Chromium")
    sys.exit(0)

watcher = b"""<iframe src="/" width="1280" height="800"></iframe><script>
setInterval(() => fetch("/", {
  method: "POST",
  body: frames[0].document.querySelector(".results")?.textContent ?? "",
}), 200)
</script>"""


class Handler(http.server.SimpleHTTPRequestHandler):
    def do_GET(self):
        if self.path == "/watcher":
            self.send_response(200)
            self.send_header("Content-Type", "text/html")
            self.end_headers()
            self.wfile.write(watcher)
        elif os.path.basename(self.path) == self.server.missing:
            self.send_error(503)
        else:
            super().do_GET()

    def do_POST(self):
        self.server.shown.put(self.rfile.read(int(self.headers["Content-Length"])).decode())
        self.send_response(204)
        self.end_headers()

    def log_message(self, *_):
        pass


def expect_shown(server, words):
    text, deadline = None, time.monotonic() + 60
    while time.monotonic() < deadline:
        try:
            text = server.shown.get(timeout=1)
        except queue.Empty:
            continue
        if words in text:
            return
    sys.exit(f"with {server.missing} missing, the forecast should show {words!r}, but shows {text!r}")


def try_without(missing):
    server = http.server.ThreadingHTTPServer(("127.0.0.1", 0), functools.partial(Handler, directory=site))
    server.missing, server.shown = missing, queue.Queue()
    threading.Thread(target=server.serve_forever, daemon=True).start()
    with tempfile.TemporaryDirectory(ignore_cleanup_errors=True) as profile:
        # A debugging port keeps a headless Chromium open.
        flags = ["--headless", "--no-sandbox", "--remote-debugging-port=0", f"--user-data-dir={profile}"]
        address = f"http://127.0.0.1:{server.server_port}/watcher"
        browser = subprocess.Popen([chromium, *flags, address], stderr=subprocess.DEVNULL, start_new_session=True)
        try:
            expect_shown(server, "couldn't be loaded")
            server.missing = None
            expect_shown(server, "Average delay5:40")
        finally:
            os.killpg(browser.pid, signal.SIGKILL)
            browser.wait()
            server.shutdown()


late_files = [name for name in os.listdir(f"{site}/assets") if not name.startswith("main")]
assert late_files, "the site has no worker"
for name in late_files:
    try_without(name)
