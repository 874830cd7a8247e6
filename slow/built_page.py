#!/usr/bin/env python3
"""Tries the built page against what a page test can't arrange: a stalled download, and a
real clearing of its storage.

Run it from the project's top. It takes a few minutes, as Chromium draws in software.
"""
import functools
import http.server
import json
import os
import shutil
import subprocess
import tempfile
import threading
import time


class Host(http.server.SimpleHTTPRequestHandler):
    """Serves the site, and only sends the worker's script while `is_answering` is set."""

    is_answering = threading.Event()
    has_stalled = threading.Event()

    def do_GET(self):
        if "worker" in self.path and not self.is_answering.is_set():
            self.has_stalled.set()
            self.is_answering.wait(600)
        else:
            super().do_GET()

    def end_headers(self):
        self.send_header("Cache-Control", "no-store")
        super().end_headers()

    def log_message(self, *_):
        pass


class Tab:
    """A tab of Chromium, driven through DevTools' pipe, which is its descriptors 3 and 4."""

    def __init__(self, profile, origin):
        self.origin, self.calls, self.unread, self.session = origin, 0, b"", {}
        chromium = os.environ.get("CHROME_PATH") or shutil.which("chromium")
        flags = """--headless --no-sandbox --remote-debugging-pipe --disable-background-networking
            --enable-unsafe-webgpu --enable-features=Vulkan --use-vulkan=swiftshader
            --use-webgpu-adapter=swiftshader --use-angle=swiftshader""".split()
        self.browser = subprocess.Popen(
            ["sh", "-c", 'exec "$@" 3<&0 4>&1 >/dev/null 2>&1', "sh", "timeout", "900", chromium]
            + flags + [f"--user-data-dir={profile}"],
            stdin=subprocess.PIPE, stdout=subprocess.PIPE, bufsize=0,
        )
        target = self.call("Target.createTarget", url="about:blank")
        self.session = self.call("Target.attachToTarget", flatten=True, **target)
        self.call("Emulation.setDeviceMetricsOverride",
                  width=800, height=500, deviceScaleFactor=0.2, mobile=False)

    def call(self, method, **params):
        self.calls += 1
        request = {"id": self.calls, "method": method, "params": params, **self.session}
        self.browser.stdin.write(json.dumps(request).encode() + b"\0")
        while True:
            while b"\0" not in self.unread:
                more = self.browser.stdout.read(65536)
                assert more, "Chromium has gone"
                self.unread += more
            line, self.unread = self.unread.split(b"\0", 1)
            reply = json.loads(line)
            if reply.get("id") == self.calls:
                assert "result" in reply, reply
                return reply["result"]

    def evaluate(self, script):
        reply = self.call("Runtime.evaluate", expression=script)
        assert "exceptionDetails" not in reply, reply
        return reply["result"].get("value")

    def text(self, selector):
        return self.evaluate(
            f"[...document.querySelectorAll({selector!r})].map(e => e.textContent).join('|')")

    def click(self, label):
        self.evaluate("[...document.querySelectorAll('button')]"
                      f".find(b => (b.ariaLabel ?? b.textContent) == {label!r}).click()")

    def expect(self, selector, text, within=15):
        deadline = time.monotonic() + within
        while text not in (shown := self.text(selector)):
            assert time.monotonic() < deadline, f"{selector} shows {shown!r}, and not {text!r}"
            time.sleep(0.02)

    def visit(self):
        self.call("Page.navigate", url=self.origin)
        self.expect(".today", "Year", within=60)

    def clear_storage(self):
        self.call("Storage.clearDataForOrigin", origin=self.origin, storageTypes="all")

    def run_until(self, date):
        # The map is much quicker to draw.
        self.click("Show the map")
        self.click("16×")
        self.expect(".today", f"{date} ·", within=400)
        self.click("Pause")


def a_plain_is_kept_on_day_25(tab):
    Host.is_answering.set()
    tab.visit()
    tab.run_until("Day 25")
    time.sleep(15)


def it_is_saved_while_the_workers_script_never_comes(tab):
    Host.is_answering.clear()
    tab.visit()
    tab.expect(".today", "Day 25 ·")
    tab.run_until("Day 35")
    time.sleep(15)
    assert Host.has_stalled.is_set() and not tab.text(".unsaved")

    tab.visit()
    tab.expect(".today", "Day 35 ·")
    tab.click("Atlas")
    tab.expect(".plate", "Floodplain 1Day 35 ·")
    tab.click("Back to the hippos")
    tab.click("New floodplain")
    tab.expect(".today", "Day 1 ·")
    tab.click("Atlas")
    tab.expect("[aria-current] .plate", "Floodplain 2Day 1 ·")
    tab.click("Copy Floodplain 2")
    tab.expect(".plate", "Floodplain 3Day 1 ·")
    tab.evaluate("document.querySelectorAll('.plate')[1].click()")
    tab.expect(".today", "Day 35 ·")


def a_paused_plain_outlasts_the_clearing_of_storage(tab):
    tab.run_until("Night 35")
    time.sleep(6)
    almanac = tab.text(".almanac")
    tab.clear_storage()
    time.sleep(15)
    tab.visit()
    tab.expect(".almanac", almanac)

    tab.clear_storage()
    tab.click("New floodplain")
    tab.expect(".today", "Day 1 ·")
    tab.click("Atlas")
    tab.expect(".plate", "Floodplain 1Day 35 ·")
    tab.expect(".plate", "Floodplain 2Day 1 ·")


def main():
    subprocess.run(["stet", "build"], check=True)
    host = functools.partial(Host, directory="site/tmp/site")
    server = http.server.ThreadingHTTPServer(("127.0.0.1", 0), host)
    threading.Thread(target=server.serve_forever, daemon=True).start()
    with tempfile.TemporaryDirectory(ignore_cleanup_errors=True) as profile:
        tab = Tab(profile, f"http://127.0.0.1:{server.server_port}")
        try:
            for step in [
                a_plain_is_kept_on_day_25,
                it_is_saved_while_the_workers_script_never_comes,
                a_paused_plain_outlasts_the_clearing_of_storage,
            ]:
                step(tab)
                print("ok:", step.__name__.replace("_", " "), flush=True)
        finally:
            tab.browser.terminate()
            tab.browser.wait()


main()
