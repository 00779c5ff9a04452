#!/usr/bin/env python3
"""Pastes text and a picture at once into the built page, which a page test can't do.

A spreadsheet puts both on the clipboard: the text of the cells, and a picture of them.
"""
import base64
import pathlib
import tempfile

from chromium import Tab, limit_time, serve_site, start_browser

PICTURE = base64.b64encode(pathlib.Path("site/src/views/stripes.png").read_bytes()).decode()
PICTURE_SIZE = "72 × 36 cells"

# The text that comes with the picture, and what the page should then say.
CASES = [
    ("red\tblue\r\nblue\tred\r\n", "2 × 2 cells"),
    ("red\r\nblue\r\nred\r\n", "1 × 3 cells"),
    ("red\tbleu\r\n", "“bleu” isn't a color"),
    ("\t\r\n\t\r\n", PICTURE_SIZE),  # These cells are colored in, and have no text.
    ("stripes.png", PICTURE_SIZE),  # A file manager gives the file's name.
    ("", PICTURE_SIZE),
]

# The surface is inside the drop zone, which takes pasted files too.
TARGETS = [".surface", "[role=tab]"]

PASTE = """(selector, text, picture) => {
  const clipboardData = new DataTransfer(), target = document.querySelector(selector);
  const bytes = Uint8Array.from(atob(picture), character => character.charCodeAt(0));
  clipboardData.setData("text/plain", text);
  clipboardData.items.add(new File([bytes], "image.png", { type: "image/png" }));
  target.focus();
  target.dispatchEvent(new ClipboardEvent("paste", { clipboardData, bubbles: true }));
}"""

# This waits long enough for the picture to follow the text, if both were taken.
READ_NOTICES = """async () => {
  await new Promise(resolve => setTimeout(resolve, 300));
  return document.querySelector(".toasts").innerText;
}"""


def check_paste(browser, address, target, text, expected):
    tab = Tab(browser, address)
    tab.wait_for(".surface")
    tab.call(PASTE, target, text, PICTURE)
    tab.wait_for(".toasts button")
    notices = [line for line in tab.call(READ_NOTICES).splitlines() if line not in ("", "×")]
    assert len(notices) == 1 and expected in notices[0], f"{text!r} on {target} gave {notices}"
    tab.send("Page.close")


def main():
    limit_time(100)
    address = serve_site()
    with tempfile.TemporaryDirectory(ignore_cleanup_errors=True) as profile:
        with start_browser(profile) as browser:
            for target in TARGETS:
                for text, expected in CASES:
                    check_paste(browser, address, target, text, expected)


main()
