"""Drives the built page in Chromium, for the scripts in this folder."""
import contextlib
import fcntl
import functools
import http.server
import json
import os
import shutil
import signal
import subprocess
import threading
import time


class Browser:
    """Speaks the DevTools protocol over a pair of pipes."""

    def __init__(self, commands, replies):
        self.commands, self.replies, self.unread, self.last_id = commands, replies, b"", 0

    def send(self, method, session=None, **params):
        self.last_id += 1
        message = {"id": self.last_id, "method": method, "params": params}
        if session:
            message["sessionId"] = session
        self.commands.write(json.dumps(message).encode() + b"\0")
        self.commands.flush()
        while True:
            reply = self.next_message()
            if reply.get("id") == self.last_id:
                assert "error" not in reply, reply
                return reply["result"]

    def next_message(self):
        while b"\0" not in self.unread:
            more = self.replies.read1()
            assert more, "Chromium has stopped"
            self.unread += more
        message, self.unread = self.unread.split(b"\0", 1)
        return json.loads(message)


class Tab:
    def __init__(self, browser, address):
        target = browser.send("Target.createTarget", url=address)["targetId"]
        session = browser.send("Target.attachToTarget", targetId=target, flatten=True)["sessionId"]
        self.send = functools.partial(browser.send, session=session)

    def call(self, function, *arguments):
        code = f"({function})(...{json.dumps(arguments)})"
        reply = self.send("Runtime.evaluate", expression=code, awaitPromise=True, returnByValue=True)
        assert "exceptionDetails" not in reply, reply
        return reply["result"].get("value")

    def wait_for(self, selector):
        wait_until(lambda: self.call("s => document.querySelector(s) != null", selector), selector)

    def click(self, selector, text=""):
        self.wait_for(selector)
        find = "[...document.querySelectorAll(s)].find(it => it.textContent.includes(text))"
        self.call(f"(s, text) => {find}.click()", selector, text)

    def use_grid(self, grid):
        self.click("[role=tab]", "Design")
        self.wait_for(".surface")
        self.click("button", "Paste a grid")
        self.wait_for("textarea:focus")
        self.send("Input.insertText", text=grid)
        self.click("button", "Use this grid")


def wait_until(condition, what):
    deadline = time.monotonic() + 30
    while not condition():
        assert time.monotonic() < deadline, f"gave up waiting for {what}"
        time.sleep(0.05)


@contextlib.contextmanager
def start_browser(profile):
    """The browser is killed at the end, and gets no chance to save anything."""
    program = os.environ.get("CHROME") or os.environ.get("CHROME_PATH") or shutil.which("chromium")
    assert program, "Chromium isn't on PATH, and CHROME_PATH isn't set"
    (its_input, commands), (replies, its_output) = os.pipe(), os.pipe()

    def connect_pipes():
        # Chromium wants them at 3 and 4, where one of them may be already.
        moved = [fcntl.fcntl(end, fcntl.F_DUPFD, 10) for end in (its_input, its_output)]
        os.dup2(moved[0], 3)
        os.dup2(moved[1], 4)

    # Chromium's sandbox won't run as root.
    flags = ["--no-sandbox"] if os.geteuid() == 0 else []
    flags += ["--headless", "--remote-debugging-pipe", "--disable-background-networking"]
    process = subprocess.Popen(
        [program, *flags, f"--user-data-dir={profile}"],
        preexec_fn=connect_pipes,
        close_fds=False,
        start_new_session=True,
        stdout=subprocess.DEVNULL,
        stderr=subprocess.DEVNULL,
    )
    os.close(its_input)
    os.close(its_output)
    try:
        yield Browser(open(commands, "wb"), open(replies, "rb"))
    finally:
        os.killpg(process.pid, signal.SIGKILL)
        process.wait()


def serve_site():
    class Quiet(http.server.SimpleHTTPRequestHandler):
        def log_message(self, *_):
            pass

    handler = functools.partial(Quiet, directory=os.environ["SITE"])
    server = http.server.ThreadingHTTPServer(("127.0.0.1", 0), handler)
    threading.Thread(target=server.serve_forever, daemon=True).start()
    return f"http://127.0.0.1:{server.server_port}/"


def limit_time(seconds):
    def run_out_of_time(*_):
        raise TimeoutError(f"this took over {seconds} s")

    signal.signal(signal.SIGALRM, run_out_of_time)
    signal.alarm(seconds)
