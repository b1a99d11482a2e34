#!/usr/bin/env -S python3 -B
"""Both bests outlast a browser that's killed three seconds after a trip's table was left."""
import tempfile
import time

from chromium import Browser, serve_site

site = serve_site()


def shown(browser):
    return browser.texts(".figures dd")[2:] + browser.texts("button")


with tempfile.TemporaryDirectory(ignore_cleanup_errors=True) as profile:
    with Browser(profile) as browser:
        browser.open_saved(site, "[17000,16000,12000,15000,4920]")
        browser.wait_for(["17,000", "64,920", "Another trip", "Free play"], lambda: shown(browser))
        browser.click("Free play")
        time.sleep(3)

    with Browser(profile) as browser:
        browser.visit(f"{site}/")
        browser.wait_for(["17,000", "64,920", "Start a trip"], lambda: shown(browser))
