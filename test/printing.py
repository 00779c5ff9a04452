#!/usr/bin/env python3
"""Prints and downloads from the built page, in Chromium, and looks at what comes out.

A page test can't split a page into sheets of paper, or see the color of anything but a canvas.
"""
import base64
import pathlib
import re
import tempfile

from chromium import Tab, limit_time, serve_site, start_browser, wait_until

PAPERS_IN_INCHES = {"A4": (210 / 25.4, 297 / 25.4), "Letter": (8.5, 11)}

# This is 3 × 2 cells of 8 mm, so each sheet is 110 × 56 mm, and four would fit on a page.
SMALL_GRID = "y = #fcd42b\nn = #1d2950\nyn.\n!nn"

# A character for each dot of 2 mm. The yellow spreads a dot under the darker ink. The varnish's
# rim takes in the bare cell, but not the protected one.
SMALL_SHEETS = {
    "paper-mask.svg": ["............"] * 4 + ["####........"] * 4,
    "screen-1.svg": ["#####......."] * 4 + ["....#......."] + ["............"] * 3,
    "screen-2.svg": ["....####...."] * 4 + ["....########"] * 4,
    "screen-3.svg": ["############"] * 4 + ["....########"] * 4,
}
SMALL_SIZE, SMALL_CORNER = (110, 56), (43, 14)
SMALL_MARKS = [(36, 7), (74, 7), (36, 37), (74, 37), (23, 7)]

# This is 54 × 73 cells of 3 mm, so each sheet is 190 × 259 mm, the most that's said to fit.
LARGEST_GRID = "y = #fcd42b\nn = #1d2950\n" + ("y" * 26 + "!" + "n" * 27 + "\n") * 73

# Draws an image on white at 10 pixels to a millimeter, and gives a character for each pixel. It
# waits for the image to load, since `decode()` may never finish in a tab that's behind another.
READ_PIXELS = """async (address, width, height) => {
  const image = new Image();
  await new Promise((onload, onerror) => Object.assign(image, { onload, onerror, src: address }));
  const pen = new OffscreenCanvas(width * 10, height * 10).getContext("2d");
  pen.fillStyle = "white";
  pen.fillRect(0, 0, width * 10, height * 10);
  pen.drawImage(image, 0, 0, width * 10, height * 10);
  return Array.from({ length: height * 10 }, (_, y) => {
    const row = pen.getImageData(0, y, width * 10, 1).data;
    return Array.from({ length: width * 10 }, (_, x) => {
      const light = row[4 * x] + row[4 * x + 1] + row[4 * x + 2];
      return light == 0 ? "#" : light == 765 ? "." : "?";
    }).join("");
  });
}"""

# A screenshot starts at a whole pixel, which only the top sheet does. So this hides the others.
SHOW_ONE_SHEET = """index => {
  const sheets = document.querySelectorAll(".sheets svg");
  sheets.forEach((sheet, i) => sheet.style.display = i == index ? "" : "none");
  const { x, y, width, height } = sheets[index].getBoundingClientRect();
  return { x: x + scrollX, y: y + scrollY, width, height, scale: 4 };
}"""


def show_sheets_for(tab, grid):
    tab.use_grid(grid)
    tab.click("[role=tab]", "Print")
    tab.wait_for(".sheets svg")


def switch_varnish(tab, sheets):
    tab.click("label", "Varnish")
    tab.wait_for(f".sheets svg:nth-child({sheets}):last-child")


def check_small_sheet(viewer, name, kind, image):
    address = f"data:{kind};base64,{base64.b64encode(image).decode()}"
    pixels = viewer.call(READ_PIXELS, address, *SMALL_SIZE)

    def at(x, y):
        return pixels[int(y * 10)][int(x * 10)]

    # All of a dot has to be one color, apart from the pixels on its edges.
    def dot(x, y):
        left, top = 10 * (SMALL_CORNER[0] + 2 * x), 10 * (SMALL_CORNER[1] + 2 * y)
        colors = set("".join(row[left + 2 : left + 18] for row in pixels[top + 2 : top + 18]))
        return colors.pop() if len(colors) == 1 else "?"

    dots = ["".join(dot(x, y) for x in range(12)) for y in range(8)]
    assert dots == SMALL_SHEETS[name], f"{name}, as {kind}:\n" + "\n".join(dots)

    # A mark's two arms are black, and its ring isn't filled in.
    for x, y in SMALL_MARKS:
        mark = at(x + 4, y) + at(x, y + 4) + at(x + 1, y + 1)
        assert mark == "##.", f"{name}, as {kind}, has {mark} for its mark at {x}, {y}"


def check_downloads(tab, viewer, folder):
    for name in SMALL_SHEETS:
        tab.click(f"[aria-label='Download {name}']")
        file = folder / name
        wait_until(lambda: file.exists() and file.stat().st_size > 0, name)
        check_small_sheet(viewer, name, "image/svg+xml", file.read_bytes())


def check_printed_sheets(tab, viewer):
    """In dark mode the page's text is pale, but the sheets still have to be black on white."""
    dark = {"name": "prefers-color-scheme", "value": "dark"}
    tab.send("Page.bringToFront")
    tab.send("Emulation.setEmulatedMedia", media="print", features=[dark])
    for index, name in enumerate(SMALL_SHEETS):
        box = tab.call(SHOW_ONE_SHEET, index)
        picture = tab.send("Page.captureScreenshot", clip=box, captureBeyondViewport=True)["data"]
        check_small_sheet(viewer, name, "image/png", base64.b64decode(picture))
    tab.send("Emulation.setEmulatedMedia", media="")


def check_print_button(tab):
    tab.call("() => { window.print = () => document.body.classList.add('was-printed') }")
    tab.click("button", "Print 4 sheets")
    tab.wait_for(".was-printed")


def check_page_count(tab, expected):
    for paper, (width, height) in PAPERS_IN_INCHES.items():
        pdf = tab.send("Page.printToPDF", paperWidth=width, paperHeight=height)["data"]
        pages = len(re.findall(rb"/Type\s*/Page\b", base64.b64decode(pdf)))
        assert pages == expected, f"{expected} sheets took {pages} pages of {paper}"


def main():
    limit_time(100)
    with tempfile.TemporaryDirectory(ignore_cleanup_errors=True) as scratch:
        with start_browser(f"{scratch}/profile") as browser:
            browser.send("Browser.setDownloadBehavior", behavior="allow", downloadPath=scratch)
            viewer, tab = Tab(browser, "about:blank"), Tab(browser, serve_site())
            show_sheets_for(tab, SMALL_GRID)
            check_page_count(tab, 3)
            switch_varnish(tab, sheets=4)
            check_downloads(tab, viewer, pathlib.Path(scratch))
            check_print_button(tab)
            check_page_count(tab, 4)
            check_printed_sheets(tab, viewer)
            show_sheets_for(tab, LARGEST_GRID)
            tab.wait_for(".sheets svg[width='190mm'][height='259mm']")
            check_page_count(tab, 4)
            switch_varnish(tab, sheets=3)
            check_page_count(tab, 3)


main()
