#!/usr/bin/env python3
"""Prints and downloads from the built page, in Chromium, and looks at what comes out.

A page test can't split a page into sheets of paper, or see the color of anything but a canvas.
"""
import base64
import contextlib
import fcntl
import functools
import http.server
import json
import os
import pathlib
import re
import shutil
import signal
import subprocess
import tempfile
import threading
import time

SECONDS_ALLOWED = 100
PAPERS_IN_INCHES = {"A4": (210 / 25.4, 297 / 25.4), "Letter": (8.5, 11)}

# This is 3 × 2 cells of 8 mm, so each sheet is 110 × 56 mm, and four would fit on a page.
SMALL_GRID = "y = #fcd42b\nn = #1d2950\nyn.\n!nn"

# A character for each dot of 2 mm. The yellow spreads a dot under the darker ink.
SMALL_SHEETS = {
    "paper-mask.svg": ["............"] * 4 + ["####........"] * 4,
    "screen-1.svg": ["#####......."] * 4 + ["....#......."] + ["............"] * 3,
    "screen-2.svg": ["....####...."] * 4 + ["....########"] * 4,
}
SMALL_SIZE, SMALL_CORNER = (110, 56), (43, 14)
SMALL_MARKS = [(36, 7), (74, 7), (36, 37), (74, 37), (55, 7)]

# This is 54 × 73 cells of 3 mm, so each sheet is 190 × 259 mm, the most that's said to fit.
LARGEST_GRID = "y = #fcd42b\nn = #1d2950\n" + ("y" * 26 + "!" + "n" * 27 + "\n") * 73

# Draws an image on white at 10 pixels to a millimeter, and gives a character for each pixel. It
# waits for the image to load, since `decode()` may never finish in a tab that's behind another.
READ_PIXELS = """async (address, width, height) => {
  const image = new Image();
  await new Promise((onload, onerror) => Object.assign(image, { onload, onerror, src: address }));
  const pen = new OffscreenCanvas(width * 10, height * 10).getContext("2d");
  pen.fillStyle = "white";
  pen.fillRect(0, 0, width * 10, height * 10);
  pen.drawImage(image, 0, 0, width * 10, height * 10);
  return Array.from({ length: height * 10 }, (_, y) => {
    const row = pen.getImageData(0, y, width * 10, 1).data;
    return Array.from({ length: width * 10 }, (_, x) => {
      const light = row[4 * x] + row[4 * x + 1] + row[4 * x + 2];
      return light == 0 ? "#" : light == 765 ? "." : "?";
    }).join("");
  });
}"""

# A screenshot starts at a whole pixel, which only the top sheet does. So this hides the others.
SHOW_ONE_SHEET = """index => {
  const sheets = document.querySelectorAll(".sheets svg");
  sheets.forEach((sheet, i) => sheet.style.display = i == index ? "" : "none");
  const { x, y, width, height } = sheets[index].getBoundingClientRect();
  return { x: x + scrollX, y: y + scrollY, width, height, scale: 4 };
}"""


class Browser:
    """Speaks the DevTools protocol over a pair of pipes."""

    def __init__(self, commands, replies):
        self.commands, self.replies, self.unread, self.last_id = commands, replies, b"", 0

    def send(self, method, session=None, **params):
        self.last_id += 1
        message = {"id": self.last_id, "method": method, "params": params}
        if session:
            message["sessionId"] = session
        self.commands.write(json.dumps(message).encode() + b"\0")
        self.commands.flush()
        while True:
            reply = self.next_message()
            if reply.get("id") == self.last_id:
                assert "error" not in reply, reply
                return reply["result"]

    def next_message(self):
        while b"\0" not in self.unread:
            more = self.replies.read1()
            assert more, "Chromium has stopped"
            self.unread += more
        message, self.unread = self.unread.split(b"\0", 1)
        return json.loads(message)


class Tab:
    def __init__(self, browser, address):
        target = browser.send("Target.createTarget", url=address)["targetId"]
        session = browser.send("Target.attachToTarget", targetId=target, flatten=True)["sessionId"]
        self.send = functools.partial(browser.send, session=session)

    def call(self, function, *arguments):
        code = f"({function})(...{json.dumps(arguments)})"
        reply = self.send("Runtime.evaluate", expression=code, awaitPromise=True, returnByValue=True)
        assert "exceptionDetails" not in reply, reply
        return reply["result"].get("value")

    def wait_for(self, selector):
        wait_until(lambda: self.call("s => document.querySelector(s) != null", selector), selector)

    def click(self, selector, text=""):
        self.wait_for(selector)
        find = "[...document.querySelectorAll(s)].find(it => it.textContent.includes(text))"
        self.call(f"(s, text) => {find}.click()", selector, text)


def wait_until(condition, what):
    deadline = time.monotonic() + 30
    while not condition():
        assert time.monotonic() < deadline, f"gave up waiting for {what}"
        time.sleep(0.05)


@contextlib.contextmanager
def start_browser(profile):
    program = os.environ.get("CHROME") or os.environ.get("CHROME_PATH") or shutil.which("chromium")
    assert program, "Chromium isn't on PATH, and CHROME_PATH isn't set"
    (its_input, commands), (replies, its_output) = os.pipe(), os.pipe()

    def connect_pipes():
        # Chromium wants them at 3 and 4, where one of them may be already.
        moved = [fcntl.fcntl(end, fcntl.F_DUPFD, 10) for end in (its_input, its_output)]
        os.dup2(moved[0], 3)
        os.dup2(moved[1], 4)

    # Chromium's sandbox won't run as root.
    flags = ["--no-sandbox"] if os.geteuid() == 0 else []
    flags += ["--headless", "--remote-debugging-pipe", "--disable-background-networking"]
    process = subprocess.Popen(
        [program, *flags, f"--user-data-dir={profile}"],
        preexec_fn=connect_pipes,
        close_fds=False,
        start_new_session=True,
        stdout=subprocess.DEVNULL,
        stderr=subprocess.DEVNULL,
    )
    os.close(its_input)
    os.close(its_output)
    try:
        yield Browser(open(commands, "wb"), open(replies, "rb"))
    finally:
        os.killpg(process.pid, signal.SIGKILL)
        process.wait()


def serve_site():
    class Quiet(http.server.SimpleHTTPRequestHandler):
        def log_message(self, *_):
            pass

    handler = functools.partial(Quiet, directory=os.environ["SITE"])
    server = http.server.ThreadingHTTPServer(("127.0.0.1", 0), handler)
    threading.Thread(target=server.serve_forever, daemon=True).start()
    return f"http://127.0.0.1:{server.server_port}/"


def show_sheets_for(tab, grid):
    tab.click("[role=tab]", "Design")
    tab.wait_for(".surface")
    tab.click("button", "Paste a grid")
    tab.wait_for("textarea:focus")
    tab.send("Input.insertText", text=grid)
    tab.click("button", "Use this grid")
    tab.click("[role=tab]", "Print")
    tab.wait_for(".sheets svg")


def check_small_sheet(viewer, name, kind, image):
    address = f"data:{kind};base64,{base64.b64encode(image).decode()}"
    pixels = viewer.call(READ_PIXELS, address, *SMALL_SIZE)

    def at(x, y):
        return pixels[int(y * 10)][int(x * 10)]

    # All of a dot has to be one color, apart from the pixels on its edges.
    def dot(x, y):
        left, top = 10 * (SMALL_CORNER[0] + 2 * x), 10 * (SMALL_CORNER[1] + 2 * y)
        colors = set("".join(row[left + 2 : left + 18] for row in pixels[top + 2 : top + 18]))
        return colors.pop() if len(colors) == 1 else "?"

    dots = ["".join(dot(x, y) for x in range(12)) for y in range(8)]
    assert dots == SMALL_SHEETS[name], f"{name}, as {kind}:\n" + "\n".join(dots)

    # A mark's two arms are black, and its ring isn't filled in.
    for x, y in SMALL_MARKS:
        mark = at(x + 4, y) + at(x, y + 4) + at(x + 1, y + 1)
        assert mark == "##.", f"{name}, as {kind}, has {mark} for its mark at {x}, {y}"


def check_downloads(tab, viewer, folder):
    for name in SMALL_SHEETS:
        tab.click(f"[aria-label='Download {name}']")
        file = folder / name
        wait_until(lambda: file.exists() and file.stat().st_size > 0, name)
        check_small_sheet(viewer, name, "image/svg+xml", file.read_bytes())


def check_printed_sheets(tab, viewer):
    """In dark mode the page's text is pale, but the sheets still have to be black on white."""
    dark = {"name": "prefers-color-scheme", "value": "dark"}
    tab.send("Page.bringToFront")
    tab.send("Emulation.setEmulatedMedia", media="print", features=[dark])
    for index, name in enumerate(SMALL_SHEETS):
        box = tab.call(SHOW_ONE_SHEET, index)
        picture = tab.send("Page.captureScreenshot", clip=box, captureBeyondViewport=True)["data"]
        check_small_sheet(viewer, name, "image/png", base64.b64decode(picture))
    tab.send("Emulation.setEmulatedMedia", media="")


def check_print_button(tab):
    tab.call("() => { window.print = () => document.body.classList.add('was-printed') }")
    tab.click("button", "Print 3 sheets")
    tab.wait_for(".was-printed")


def check_page_count(tab, expected):
    for paper, (width, height) in PAPERS_IN_INCHES.items():
        pdf = tab.send("Page.printToPDF", paperWidth=width, paperHeight=height)["data"]
        pages = len(re.findall(rb"/Type\s*/Page\b", base64.b64decode(pdf)))
        assert pages == expected, f"{expected} sheets took {pages} pages of {paper}"


def run_out_of_time(*_):
    raise TimeoutError(f"this took over {SECONDS_ALLOWED} s")


def main():
    signal.signal(signal.SIGALRM, run_out_of_time)
    signal.alarm(SECONDS_ALLOWED)
    with tempfile.TemporaryDirectory(ignore_cleanup_errors=True) as scratch:
        with start_browser(f"{scratch}/profile") as browser:
            browser.send("Browser.setDownloadBehavior", behavior="allow", downloadPath=scratch)
            viewer, tab = Tab(browser, "about:blank"), Tab(browser, serve_site())
            show_sheets_for(tab, SMALL_GRID)
            check_downloads(tab, viewer, pathlib.Path(scratch))
            check_print_button(tab)
            check_page_count(tab, 3)
            check_printed_sheets(tab, viewer)
            show_sheets_for(tab, LARGEST_GRID)
            tab.wait_for(".sheets svg[width='190mm'][height='259mm']")
            check_page_count(tab, 3)


main()
