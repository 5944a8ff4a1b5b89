#!/usr/bin/env python3
"""Checks that the built page answers the hardest shots that we know of within a second.

It counts the page's own processor time, so that a busy machine doesn't fail it.
"""
import json
import sys

sys.dont_write_bytecode = True
from browser import Browser, try_site
from shots import ASTONISHED, CALM, FURIOUS, OVERJOYED, PLEASED, SLY, WORRIED, save, shot

MISSING = 601

# These marks leave Peach four sets of paints to try, which is the most that it can have.
STOCK = {
    "out": [[MISSING, "kitchen"]],
    "mismatches": [{"first": "apricot", "second": "rose"}, {"first": "honey", "second": "ivory"}],
}

# Each has some words of its answer, which the one before it hasn't. Frames count from 0.
SHOTS = [
    (
        "Steps of 0.0 to 7.9 mm",
        shot(OVERJOYED, FURIOUS, 80, {1: "ah", 2: "oo", 5: "mm", 12: "oo", 18: "ee", 24: "ah", 34: "oo"}),
    ),
    ("Goes out of its way", shot(SLY, PLEASED, 80, {1: "eh"})),
    ("is out on the Kitchen set", shot(CALM, FURIOUS, 80, pins={34: MISSING})),
    ("Blocked between frames 35 and 36", shot(CALM, OVERJOYED, 75, {34: "mm"})),
    ("Blocked between frames 33 and 34", shot(CALM, FURIOUS, 20, {30: "oo"}, {33: OVERJOYED}, 35)),
    (
        "3 sequences",
        shot(CALM, PLEASED, 40, {31: "ee"}, {8: ASTONISHED, 12: ASTONISHED, 21: WORRIED, 27: CALM}),
    ),
    ("will still be blocked", shot(CALM, OVERJOYED, 80, pins={frame: CALM for frame in [*range(2, 35, 2), 33]})),
    ("35 frames hold a face", shot(CALM, CALM, 80, pins={frame: CALM for frame in range(1, 35)})),
]


def seconds_used(browser):
    metrics = browser.call("Performance.getMetrics")["result"]["metrics"]
    return next(metric["value"] for metric in metrics if metric["name"] == "ThreadTime")


def retime(browser, frames):
    browser.click("Retime…")
    browser.becomes_true("document.activeElement.type == 'number'")
    browser.call("Input.insertText", text=str(frames))
    browser.becomes_true("document.querySelector('dialog .primary:enabled')")
    browser.click("Retime")


def slow_answer(browser, words, ask):
    before = seconds_used(browser)
    ask()
    is_answered = browser.becomes_true(f"document.body.innerText.includes({json.dumps(words)})")
    seconds = seconds_used(browser) - before
    print(f"{seconds:.2f} s: {words}")
    return [] if is_answered and seconds <= 1 else [f"The page didn't say “{words}” within a second."]


def slow_answers(profile, url):
    problems = []
    with Browser(profile, url) as browser:
        browser.click("Pause")
        browser.call("Performance.enable")
        save(browser, "stock", STOCK)
        for words, asked in SHOTS:
            problems += slow_answer(browser, words, lambda: save(browser, "shot", asked))

        # Retiming this makes it the first of those shots.
        mouths = {1: "ah", 2: "oo", 5: "mm", 12: "oo", 17: "ee", 23: "ah", 33: "oo"}
        save(browser, "shot", shot(OVERJOYED, FURIOUS, 80, mouths, frames=35))
        browser.becomes_true("document.querySelectorAll('.strip > li').length == 35")
        problems += slow_answer(browser, "Overjoyed to Furious in 36 frames", lambda: retime(browser, 36))
    return problems


try_site(slow_answers)
