#!/usr/bin/env python3
"""Checks that a double click or tap on any offer leaves the page just as one click does.

The second press goes to the same spot as the first, whatever has moved there by then. That takes a
real layout and a real clock.
"""
import json
import sys
import time

sys.dont_write_bytecode = True
from browser import Browser, try_site
from shots import ASTONISHED, CALM, GLUM, PLEASED, WORRIED, save, shot

OFFERS = "document.querySelectorAll('.changes button, .course-offer button')"

# The width, the height, whether it's a phone, and the seconds between the two presses.
DEVICES = [(1366, 768, False, 0.1), (800, 900, False, 0.25), (390, 800, True, 0.1)]

# A phone can be so slow that the second tap waits over half a second for the search.
PHONE_SLOWDOWN = 10

# Frames count from 0.
SHOTS = [
    # Taking its offer brings another, to unpin the next frame.
    shot(GLUM, PLEASED, 40, {4: "eh"}, dict(enumerate([198, 222, 250, 274, 278, 302, 139, 142], 1)), 10),
    # Sequences take the place of its three offers.
    shot(CALM, WORRIED, 40, pins={3: ASTONISHED}, frames=20),
    # Its offers give marked sequences, and so the offer of a limit.
    shot(WORRIED, GLUM, 20, {1: "ff"}, frames=16),
    # It has that offer, which gives it more sequences.
    shot(WORRIED, GLUM, 25, {1: "ff"}, frames=16),
]

# All that's saved, and any menu or dialog that's open.
STATE = """JSON.stringify([
  ["shot", "errand", "stock"].map(name => localStorage.getItem("stet-account/:unsent/" + name)),
  document.querySelectorAll("[aria-expanded=true], dialog[open]").length,
  document.querySelector(".strip [aria-current=true]")?.ariaLabel,
])"""


def press(browser, spot, is_phone, count, when):
    if is_phone:
        for kind, points in [("touchStart", [spot]), ("touchEnd", [])]:
            browser.call("Input.dispatchTouchEvent", type=kind, touchPoints=points, timestamp=when)
    else:
        for kind in ["mousePressed", "mouseReleased"]:
            browser.call("Input.dispatchMouseEvent", type=kind, button="left", clickCount=count, timestamp=when, **spot)


def show(browser, asked):
    save(browser, "shot", asked)
    save(browser, "errand", {"style": "together", "fetched": []})
    settle(browser)


def settle(browser):
    browser.call("Runtime.evaluate", awaitPromise=True, expression="""
      new Promise(done => requestAnimationFrame(() => requestAnimationFrame(done)))""")


def after_pressing(browser, asked, offer, is_phone, gap=None):
    # This press mustn't count as part of the last one.
    time.sleep(0.55)
    show(browser, asked)
    spot = json.loads(browser.evaluate(f"""{{
      const button = {OFFERS}[{offer}];
      button.scrollIntoView({{block: "center", behavior: "instant"}});
      const box = button.getBoundingClientRect();
      JSON.stringify({{x: box.x + box.width / 2, y: box.y + box.height / 2}})
    }}"""))
    browser.call("Emulation.setCPUThrottlingRate", rate=PHONE_SLOWDOWN if is_phone and gap else 1)
    began = time.time()
    press(browser, spot, is_phone, 1, began)
    if gap:
        time.sleep(max(0, began + gap - time.time()))
        press(browser, spot, is_phone, 2, began + gap)
    settle(browser)
    browser.call("Emulation.setCPUThrottlingRate", rate=1)
    return browser.evaluate(STATE)


def extra_changes(profile, url):
    problems = []
    with Browser(profile, url) as browser:
        browser.click("Pause")
        for width, height, is_phone, gap in DEVICES:
            browser.call("Emulation.setDeviceMetricsOverride", width=width, height=height, deviceScaleFactor=1, mobile=is_phone)
            browser.call("Emulation.setTouchEmulationEnabled", enabled=is_phone)
            for asked in SHOTS:
                show(browser, asked)
                before = browser.evaluate(STATE)
                labels = json.loads(browser.evaluate(f"JSON.stringify([...{OFFERS}].map(it => it.textContent))"))
                if not labels:
                    problems.append(f"There's no offer for {asked}.")
                for offer, label in enumerate(labels):
                    once = after_pressing(browser, asked, offer, is_phone)
                    twice = after_pressing(browser, asked, offer, is_phone, gap)
                    if once == before or twice != once:
                        problems.append(f"At {width} pixels, “{label}” gave {once} once, and {twice} twice in {gap} s.")
    return problems


try_site(extra_changes)
