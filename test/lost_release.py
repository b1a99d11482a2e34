#!/usr/bin/env -S python3 -B
"""A net lasts only while the pointer is down, even if the page never saw it let go."""
import tempfile

from chromium import Browser, serve_site

site = serve_site()

SCHOOL = (480, 300)
INVITATION = "Hold and draw a spiral around the herring. Let go to lunge."
DRAWING = "Close in gently. Amber bubbles are about to give way."


def advice(browser):
    return "".join(browser.texts("footer p[role=status]"))


def progress(browser):
    return browser.texts(".trip h2, .trip dd")


def press(browser, hand):
    if hand == "mouse":
        browser.mouse("mousePressed", SCHOOL, "left", buttons=1)
    else:
        browser.finger("touchStart", SCHOOL)


def let_go(browser, hand):
    if hand == "mouse":
        browser.mouse("mouseReleased", SCHOOL, "left")
    else:
        browser.finger("touchEnd")


def begin_net(browser, hand, trip):
    browser.open_saved(site, trip)
    browser.wait_for(INVITATION, lambda: advice(browser))
    browser.wait_for("false", lambda: browser.run("document.querySelector('button').ariaDisabled"))
    press(browser, hand)
    browser.wait_for(DRAWING, lambda: advice(browser))


# The ways to let go without the page seeing it.

def on_another_page(browser, hand):
    browser.run("window.isKept = true; history.back()")
    browser.wait_for("/policy.txt", lambda: browser.run("location.pathname"))
    let_go(browser, hand)
    browser.run("history.forward()")
    browser.wait_for("/", lambda: browser.run("location.pathname"))
    assert browser.run("window.isKept"), "the browser didn't keep the page in memory"


def unheard(browser, hand):
    browser.run("""window.heard = new Promise(done => addEventListener(
        'pointerup', it => done(it.stopImmediatePropagation()), { capture: true, once: true }
    )); 0""")
    let_go(browser, hand)
    browser.run("window.heard")


# What the person does next.

def nothing(browser, hand):
    pass


def move_over_sea(browser, hand):
    browser.mouse("mouseMoved", (700, 300))


def move_over_button(browser, hand):
    browser.mouse("mouseMoved", browser.middle_of(browser.texts("button")[0]))


def click_sea(browser, hand):
    press(browser, hand)
    let_go(browser, hand)


def right_click_sea(browser, hand):
    browser.mouse("mousePressed", SCHOOL, "right", buttons=2)
    browser.mouse("mouseReleased", SCHOOL, "right")


CASES = [
    ("[]", "mouse", on_another_page, move_over_sea),
    ("null", "mouse", on_another_page, move_over_sea),
    ("[]", "finger", on_another_page, nothing),
    ("null", "mouse", unheard, move_over_sea),
    ("[]", "mouse", unheard, move_over_button),
    ("[]", "mouse", unheard, click_sea),
    ("[]", "mouse", unheard, right_click_sea),
    ("[]", "finger", unheard, click_sea),
]


def ends_as_if_interrupted(browser, trip, hand, lose_release, go_on):
    begin_net(browser, hand, trip)
    lose_release(browser, hand)
    go_on(browser, hand)
    if trip == "null":
        browser.wait_for(INVITATION, lambda: advice(browser))
    else:
        browser.wait_for(["Hunt 2 of 5: Running", "15,000", "0", "0"], lambda: progress(browser))
    assert browser.texts(".report") == [] and browser.texts(".figures dd")[1] == "0"
    if trip != "null":
        browser.click("Leave trip")
        browser.wait_for(["Start a trip"], lambda: browser.texts("button"))


def lunge_waits_for_both_buttons(browser):
    begin_net(browser, "mouse", "[]")
    browser.mouse("mousePressed", SCHOOL, "right", buttons=3)
    browser.mouse("mouseReleased", SCHOOL, "left", buttons=2)
    browser.mouse("mouseMoved", (560, 300), "right", buttons=2)
    browser.wait_for(True, lambda: browser.run("document.querySelector('progress').value < 420"))
    assert advice(browser) == DRAWING
    browser.mouse("mouseReleased", (560, 300), "right")
    browser.wait_for(1, lambda: len(browser.texts(".report")))


def late_release_still_lunges(browser):
    begin_net(browser, "mouse", "[]")
    browser.run("""for (const kind of ['pointermove', 'pointerup']) {
        const mouse = { pointerId: 1, pointerType: 'mouse', buttons: 0, bubbles: true }
        document.querySelector('canvas').dispatchEvent(new PointerEvent(kind, mouse))
    }""")
    browser.wait_for(1, lambda: len(browser.texts(".report")))
    let_go(browser, "mouse")


with tempfile.TemporaryDirectory(ignore_cleanup_errors=True) as profile, Browser(profile) as browser:
    lunge_waits_for_both_buttons(browser)
    late_release_still_lunges(browser)
    for trip, hand, lose_release, go_on in CASES:
        print(trip, hand, lose_release.__name__, go_on.__name__, flush=True)
        ends_as_if_interrupted(browser, trip, hand, lose_release, go_on)
