#!/usr/bin/env python3
"""Two tabs press Save at the same instant, and neither edit may be lost without a question.

A page test runs one tab at a time, so it can't show that the lock around a save is needed.
"""
import fcntl, functools, http.server, json, os, shutil, subprocess, sys, tempfile, threading, time

PAGE_HELPERS = """
var find = (css, text) => [...document.querySelectorAll(css)].find(it => !text || it.textContent == text)
var sleep = ms => new Promise(done => setTimeout(done, ms))
var until = async found => {
  for (let tries = 0; tries < 3000; tries++) { if (found()) return found(); await sleep(10) }
  throw new Error("gave up on " + found)
}
var enter = async (part, kg) => {
  (await until(() => find(".words", part))).click()
  const field = await until(() => find("dialog input[inputmode=decimal]"))
  field.value = kg
  field.dispatchEvent(new Event("input", { bubbles: true }))
}
var saveAt = moment => { setTimeout(() => find("dialog button.primary").click(), moment - Date.now()) }
"""


class Chromium:
    """Speaks the DevTools protocol over Chromium's file descriptors 3 and 4."""

    def __init__(self, program, profile):
        (commands, self.commands), (self.replies, replies) = os.pipe(), os.pipe()
        ends = [fcntl.fcntl(end, fcntl.F_DUPFD, 5) for end in (commands, replies)]
        os.close(commands), os.close(replies)
        self.process = subprocess.Popen(
            [program, "--headless", "--no-sandbox", "--remote-debugging-pipe", f"--user-data-dir={profile}"],
            preexec_fn=lambda: (os.dup2(ends[0], 3), os.dup2(ends[1], 4)),
            close_fds=False, stderr=subprocess.DEVNULL)
        os.close(ends[0]), os.close(ends[1])
        self.calls, self.unread = 0, b""

    def call(self, method, tab=None, **params):
        self.calls += 1
        command = {"id": self.calls, "method": method, "params": params, **({"sessionId": tab} if tab else {})}
        os.write(self.commands, json.dumps(command).encode() + b"\0")
        while True:
            while b"\0" not in self.unread:
                self.unread += os.read(self.replies, 65536) or sys.exit("Chromium ended")
            message, self.unread = self.unread.split(b"\0", 1)
            if json.loads(message).get("id") == self.calls:
                return json.loads(message)["result"]

    def open_tab(self, address):
        target = self.call("Target.createTarget", url="about:blank", newWindow=True)["targetId"]
        tab = self.call("Target.attachToTarget", targetId=target, flatten=True)["sessionId"]
        self.call("Page.navigate", tab, url=address)
        return tab

    def run(self, tab, code):
        reply = self.call("Runtime.evaluate", tab, expression=PAGE_HELPERS + code, awaitPromise=True, returnByValue=True)
        assert "exceptionDetails" not in reply, reply
        return reply["result"].get("value")


def race(browser, address):
    tabs = [browser.open_tab(address) for _ in range(2)]
    browser.run(tabs[0], 'enter("Axle", "55")')
    browser.run(tabs[1], 'enter("Door actuator", "14.2")')
    moment = time.time() * 1000 + 300
    for tab in tabs:
        browser.run(tab, f"saveAt({moment})")

    # Either one tab asks, or one was late enough to build on the other's edit.
    allowed = [
        [["2,302.7 kg", True], ["2,311.6 kg", False]],
        [["2,302.7 kg", False], ["2,311.6 kg", True]],
        [["2,313.7 kg", False], ["2,313.7 kg", False]],
    ]
    for _ in range(200):
        time.sleep(0.1)
        shown = [browser.run(tab, 'Array.of(find(".predicted").textContent, !!find(".overtaken"))') for tab in tabs]
        if shown in allowed:
            return
    sys.exit(f"An edit was lost. Each tab's mass, and whether it asks: {shown}")


def main():
    program = os.environ.get("CHROME_PATH") or shutil.which("chromium") or sys.exit("This needs Chromium.")
    handler = functools.partial(http.server.SimpleHTTPRequestHandler, directory=os.environ["SITE"])
    http.server.SimpleHTTPRequestHandler.log_message = lambda *_: None
    with tempfile.TemporaryDirectory(ignore_cleanup_errors=True) as profile:
        browser = Chromium(program, profile)
        try:
            # Each port is a site of its own, so each race starts from the sample.
            for _ in range(5):
                server = http.server.ThreadingHTTPServer(("127.0.0.1", 0), handler)
                threading.Thread(target=server.serve_forever, daemon=True).start()
                race(browser, f"http://127.0.0.1:{server.server_port}/")
        finally:
            browser.process.terminate()
            browser.process.wait()


main()
