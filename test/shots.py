"""Builds shots, and saves them in the browser. The checks in this folder import this."""
import json

# The ids of some key faces.
CALM, PLEASED, OVERJOYED, SLY = 697, 555, 191, 1107
ASTONISHED, WORRIED, GLUM, FURIOUS = 116, 245, 194, 978


def shot(start, end, limit, mouths={}, pins={}, frames=36):
    return {
        "stet_version": 2, "start": start, "end": end, "frames": frames, "step_limit": limit,
        "mouths": list(mouths.items()), "pins": list(pins.items()),
    }


def save(browser, name, value):
    """Changes what's saved, as another tab would."""
    key, text = json.dumps(f"stet-account/:unsent/{name}"), json.dumps(json.dumps(value))
    browser.call("Runtime.evaluate", expression=f"""
      localStorage.setItem({key}, {text});
      dispatchEvent(new StorageEvent("storage", {{key: {key}, newValue: {text}, storageArea: localStorage}}))""")
