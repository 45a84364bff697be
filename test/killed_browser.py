#!/usr/bin/env python3
"""Kills Chromium two seconds after a change, and checks that the built page still has it.

A page test can't do this, since it has no way to kill its browser.
"""
import fcntl
import functools
import http.server
import json
import os
import shutil
import signal
import subprocess
import sys
import tempfile
import threading
import time

CHROMIUM = os.environ.get("CHROME_PATH") or shutil.which("chromium")
THE_THREE = "Ana, Kim, 70, 90\nBea, Kim, 70, 100\nCleo, Lee, 73, 95"


class Browser:
    """Chromium with the page open. It's driven over a pipe, and always ends by SIGKILL."""

    def __init__(self, profile, address):
        (theirs_in, ours_out), (ours_in, theirs_out) = os.pipe(), os.pipe()

        def hand_over_the_pipes():
            copies = [fcntl.fcntl(end, fcntl.F_DUPFD, 5) for end in (theirs_in, theirs_out)]
            os.dup2(copies[0], 3)
            os.dup2(copies[1], 4)

        self.process = subprocess.Popen(
            [CHROMIUM, "--headless", "--no-sandbox", "--disable-gpu", "--remote-debugging-pipe",
             "--disable-background-networking", f"--user-data-dir={profile}", "about:blank"],
            preexec_fn=hand_over_the_pipes, close_fds=False, start_new_session=True,
            stdout=subprocess.DEVNULL, stderr=subprocess.DEVNULL)
        os.close(theirs_in)
        os.close(theirs_out)
        self.commands, self.replies = open(ours_out, "wb", 0), open(ours_in, "rb")
        self.address, self.sent, self.session = address, 0, {}

    def __enter__(self):
        target = self.call("Target.createTarget", url=self.address)
        self.session = self.call("Target.attachToTarget", flatten=True, **target)
        return self

    def __exit__(self, *_):
        os.killpg(self.process.pid, signal.SIGKILL)
        self.process.wait()

    def call(self, method, **params):
        self.sent += 1
        command = {"id": self.sent, "method": method, "params": params, **self.session}
        self.commands.write(json.dumps(command).encode() + b"\0")
        while True:
            text = b""
            while (byte := self.replies.read(1)) != b"\0":
                assert byte, "Chromium has gone"
                text += byte
            if (reply := json.loads(text)).get("id") == self.sent:
                return reply.get("result", {})

    def run(self, script):
        reply = self.call("Runtime.evaluate", expression=script, returnByValue=True)
        return None if "exceptionDetails" in reply else reply.get("result", {}).get("value")

    def wait_for(self, script, wanted=True):
        deadline = time.monotonic() + 20
        while (found := self.run(script)) != wanted:
            assert time.monotonic() < deadline, f"{script}\ngave {found!r}\nand not {wanted!r}"
            time.sleep(0.05)

    def click(self, label):
        self.wait_for(f"""[...document.querySelectorAll("button:enabled")]
            .find(it => (it.ariaLabel ?? it.textContent) === {json.dumps(label)}).click(), true""")

    def wait_for_text(self, text):
        self.wait_for(f"document.body.textContent.includes({json.dumps(text)})")


def text_of(selector):
    return f"document.querySelector({json.dumps(selector)}).textContent"


def paste_the_three(browser):
    browser.click("Paste your lifters")
    browser.wait_for('document.querySelector("textarea").focus(), true')
    browser.call("Input.insertText", text=THE_THREE)
    browser.click("Share out the platforms")
    browser.wait_for_text("3 lifters, 4 platforms")


def results_and_a_withdrawal_survive(open_page):
    with open_page() as browser:
        paste_the_three(browser)

        # Chromium writes a site's first texts after five seconds, and then waits up to a minute.
        time.sleep(7)
        for label in ["Stage", "No lift for Bea", "Good lift for Ana", "Withdraw Cleo"]:
            browser.click(label)
        browser.wait_for_text("Cleowithdrawn")
        latest = browser.run(text_of("#latest"))
        assert latest.startswith("Latest: good lift for Ana at 70 kg, recorded at "), latest
        time.sleep(2)

    with open_page() as browser:
        browser.click("Stage")
        browser.wait_for(text_of("#latest"), latest)
        browser.wait_for(text_of(".up-next li div"), "BeaAttempt 2 at 70 kg")
        browser.wait_for_text("Cleowithdrawn")

        # What was brought back can be changed, and that survives a second kill.
        browser.click("Take back")
        browser.wait_for_text("Latest: no lift for Bea")
        time.sleep(2)

    with open_page() as browser:
        browser.click("Stage")
        browser.wait_for_text("Latest: no lift for Bea")


def a_change_to_an_older_save_survives(open_page):
    plan = {
        "roster": {"lifters": [{"name": "Ana", "coach": "Kim", "snatch": 70, "jerk": 90}]},
        "room": {},
        "places": [{"platform": 0}],
    }
    older = json.dumps({"plan": plan, "kept": plan})
    with open_page() as browser:
        browser.wait_for_text("A made-up session")
        browser.run(f'localStorage.setItem("warm-up-room", {json.dumps(older)}), location.reload()')
        browser.wait_for_text("1 lifter, 4 platforms")
        time.sleep(7)
        browser.click("One platform more")
        browser.wait_for_text("1 lifter, 5 platforms")
        time.sleep(2)

    with open_page() as browser:
        browser.wait_for_text("1 lifter, 5 platforms")


class QuietHandler(http.server.SimpleHTTPRequestHandler):
    def log_message(self, *_):
        pass


def main():
    assert CHROMIUM, "Chromium has to be on PATH, or named by CHROME_PATH"
    signal.signal(signal.SIGALRM, lambda *_: sys.exit("Chromium stopped answering"))
    signal.alarm(180)
    handler = functools.partial(QuietHandler, directory=os.environ["SITE"])
    server = http.server.ThreadingHTTPServer(("127.0.0.1", 0), handler)
    threading.Thread(target=server.serve_forever, daemon=True).start()
    for check in [results_and_a_withdrawal_survive, a_change_to_an_older_save_survives]:
        with tempfile.TemporaryDirectory(ignore_cleanup_errors=True) as profile:
            check(lambda: Browser(profile, f"http://127.0.0.1:{server.server_port}/"))


if __name__ == "__main__":
    main()
