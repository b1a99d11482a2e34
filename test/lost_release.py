#!/usr/bin/env -S python3 -B
"""A net lasts only while the pointer is down, even if the page never saw it let go."""
import tempfile

from chromium import Browser, serve_site

site = serve_site()

SCHOOL = (480, 300)
INVITATION = "Hold and draw a spiral around the herring. Let go to lunge."
DRAWING = "Close in gently. Amber bubbles are about to give way."


def advice(browser):
    return "".join(browser.texts("footer p[role=status]"))


def progress(browser):
    return browser.texts(".trip h2, .trip dd")


def go_back_and_forward(browser, let_go):
    browser.run("window.isKept = true; history.back()")
    browser.wait_for("/policy.txt", lambda: browser.run("location.pathname"))
    let_go()
    browser.run("history.forward()")
    browser.wait_for("/", lambda: browser.run("location.pathname"))
    assert browser.run("window.isKept"), "the browser didn't keep the page in memory"


def back_and_forward_in_a_trip(browser):
    browser.open_saved(site, "[]")
    browser.wait_for(INVITATION, lambda: advice(browser))
    browser.mouse("mousePressed", SCHOOL, "left", buttons=1)
    browser.wait_for(DRAWING, lambda: advice(browser))
    go_back_and_forward(browser, lambda: browser.mouse("mouseReleased", SCHOOL, "left"))
    browser.mouse("mouseMoved", (700, 300))
    browser.wait_for(["Hunt 2 of 5: Running", "15,000", "0", "0"], lambda: progress(browser))
    assert browser.texts(".report") == []
    browser.click("Leave trip")
    browser.wait_for(["Start a trip"], lambda: browser.texts("button"))


with tempfile.TemporaryDirectory(ignore_cleanup_errors=True) as profile, Browser(profile) as browser:
    back_and_forward_in_a_trip(browser)
