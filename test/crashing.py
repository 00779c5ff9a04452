#!/usr/bin/env python3
"""Kills Chromium some seconds after a change, and checks that the built page still has it."""
import tempfile
import time

from chromium import Tab, limit_time, serve_site, start_browser, wait_until

READ_SUMMARY = "() => document.querySelector('[role=tab] small')?.textContent"


def main():
    limit_time(100)
    address = serve_site()
    with tempfile.TemporaryDirectory(ignore_cleanup_errors=True) as profile:
        with start_browser(profile) as browser:
            # Chromium writes its first local storage to disk after 5 s, and then may wait a minute.
            tab = Tab(browser, address)
            tab.use_grid("red blue")
            time.sleep(7)
            tab.use_grid("red blue gold")
            time.sleep(5)
            assert tab.call(READ_SUMMARY) == "3 colors"

        with start_browser(profile) as browser:
            tab = Tab(browser, address)
            wait_until(lambda: tab.call(READ_SUMMARY) == "3 colors", "the latest design")


main()
