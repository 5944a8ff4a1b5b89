#!/usr/bin/env python3
"""Kills Chromium just after some changes, and checks that they're all there when it's reopened.

A page test can't do this, since its browser can't be killed.
"""
import sys
import time

sys.dont_write_bytecode = True
from browser import Browser, control, try_site


def lost_changes(profile, url):
    with Browser(profile, url) as browser:
        for name in ["09-07 isn't there", "It's out on the Kitchen set", "Reverse the shot"]:
            browser.click(name)
        browser.click("Box 8 fetched")
        time.sleep(3)

    kept = {
        "the mark": control("09-03 isn't there") + " && !" + control("09-07 isn't there"),
        "the shot": control("Starting face: Overjoyed"),
        "the tick": control("Box 8 fetched") + ".checked",
    }
    with Browser(profile, url) as browser:
        lost = [change for change, script in kept.items() if not browser.becomes_true(script)]
    return [f"Killing the browser lost {change}." for change in lost]


try_site(lost_changes)
