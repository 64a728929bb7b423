#!/usr/bin/env python3
"""Runs each test/browser/*.tests.js on the built site, in a Chromium of its own.

They cover what a page test can't. Its tab runs a frame at the very moment of each press, so the
two times never differ, and it has no way to decode the picture that's saved.
"""
import concurrent.futures
import http.server
import os
import pathlib
import queue
import shutil
import signal
import subprocess
import sys
import tempfile
import threading

SITE = pathlib.Path(os.environ["SITE"])
TESTS = pathlib.Path(__file__).resolve().parent / "browser"
TIME_LIMIT = 240
BROWSERS_AT_ONCE = 4

reports = {file.name: queue.Queue() for file in sorted(TESTS.glob("*.tests.js"))}


class Handler(http.server.SimpleHTTPRequestHandler):
    def __init__(self, *arguments):
        super().__init__(*arguments, directory=SITE)

    def do_GET(self):
        if self.path == "/":
            page = (SITE / "index.html").read_text()
            self.reply("text/html", page.replace("<head>", '<head><script src="/test/clock.js"></script>'))
        elif self.path.startswith("/test/?"):
            self.reply("text/html", '<!doctype html><script type="module" src="run.js"></script>')
        elif self.path.startswith("/test/"):
            self.reply("text/javascript", (TESTS / os.path.basename(self.path)).read_text())
        else:
            super().do_GET()

    def do_POST(self):
        report = self.rfile.read(int(self.headers["content-length"])).decode()
        self.reply("text/plain", "")
        reports[os.path.basename(self.path)].put(report)

    def reply(self, content_type, text):
        self.send_response(200)
        self.send_header("content-type", f"{content_type}; charset=utf-8")
        self.end_headers()
        self.wfile.write(text.encode())

    def log_message(self, *_):
        pass


def find_chromium():
    for name in [os.getenv("CHROME"), os.getenv("CHROME_PATH"), "chromium", "google-chrome"]:
        if name and shutil.which(name):
            return name
    sys.exit("Chromium wasn't found. Put it on PATH, or set CHROME_PATH.")


def run_in_chromium(name):
    address = f"http://127.0.0.1:{server.server_port}/test/?{name}"
    with tempfile.TemporaryDirectory(ignore_cleanup_errors=True) as profile:
        flags = ["--headless", "--disable-gpu", "--disable-background-networking"]
        if os.geteuid() == 0:
            flags.append("--no-sandbox")  # Chromium has no sandbox for root.
        browser = subprocess.Popen(
            [find_chromium(), *flags, f"--user-data-dir={profile}", address],
            stdout=subprocess.DEVNULL,
            stderr=subprocess.DEVNULL,
            start_new_session=True,
        )
        try:
            return reports[name].get(timeout=TIME_LIMIT)
        except queue.Empty:
            return f"FAILED: Chromium sent no report on {name} in {TIME_LIMIT} s"
        finally:
            os.killpg(browser.pid, signal.SIGKILL)
            browser.wait()


server = http.server.ThreadingHTTPServer(("127.0.0.1", 0), Handler)
threading.Thread(target=server.serve_forever, daemon=True).start()
with concurrent.futures.ThreadPoolExecutor(BROWSERS_AT_ONCE) as pool:
    report = "\n".join(pool.map(run_in_chromium, reports))
print(report)
sys.exit(0 if all(line.startswith("ok: ") for line in report.split("\n")) else 1)
