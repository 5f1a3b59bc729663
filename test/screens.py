#!/usr/bin/env -S python3 -B
"""Checks that a ride can be seen and played on small screens, and with larger text.

A Stet test can't set the font size. site/src/panels/layout.tests has the checks that don't need to.
"""
import itertools
import json
import os
import subprocess

from support.chromium import open_tab

# Each is a width, a height and the browser's font size.
PHONES = [
    (width, height, font_size)
    for width, height in [(390, 750), (360, 640), (320, 568), (568, 320)]
    for font_size in [16, 20, 24]
] + [(260, 500, 16)]

# These are on each side of every size at which the styles change.
UPRIGHT = [(321, 568), (700, 701), (701, 702), (768, 1024), (1001, 1300)]
SIDEWAYS = [
    (width, height)
    for width in [569, 700, 701, 799, 800, 1000, 1001, 1080, 1081, 1920]
    for height in [320, 500, 501, 568]
]
OTHER_SCREENS = [(*size, font_size) for size in UPRIGHT + SIDEWAYS for font_size in [16, 24]]

DAYS = ["monday", "tuesday", "wednesday", "thursday", "friday"]

# The longest things that the gauges say, and where.
LONG_READINGS = [
    {".bump span": "Cobble jolt", ".bump b": "12", ".hold small": "about to go!"},
    {".bump span": "Jolt", ".bump small": "front wheel is up", ".fit b": "280"},
]

MEASURE = """selector => [...document.querySelectorAll(selector)].map(element => {
    const box = element.getBoundingClientRect()
    const [x, y] = [box.x + box.width / 2, box.y + box.height / 2]
    return {
        ...box.toJSON(),
        middle: [x, y],
        name: element.ariaLabel ?? element.className,
        is_button: element.matches("button"),
        is_on_top: element.contains(document.elementFromPoint(x, y)),
        spills: element.scrollWidth > element.clientWidth,
    }
})"""


def measure(tab, selector):
    return [part for part in tab.evaluate(f"({MEASURE})({selector!r})") if part["width"] > 0]


def overlap(one, other):
    return (max(one["left"], other["left"]) < min(one["right"], other["right"])
            and max(one["top"], other["top"]) < min(one["bottom"], other["bottom"]))


def faults(parts, screen):
    for part in parts:
        if not (0 <= part["left"] and part["right"] <= screen[0]
                and 0 <= part["top"] and part["bottom"] <= screen[1]):
            yield f"{part['name']} is off the screen"
        elif not part["is_on_top"]:
            yield f"{part['name']} is covered"
        if part["spills"]:
            yield f"{part['name']} has no room for its words"
        if part["is_button"] and min(part["width"], part["height"]) < 40:
            yield f"{part['name']} is too small for a finger"

    for one, other in itertools.combinations(parts, 2):
        if overlap(one, other):
            yield f"{one['name']} overlaps {other['name']}"


def check_dashboard(tab, screen, when):
    parts = measure(tab, ".dashboard button, .gauge, .coach, .departures, .minimap")

    # There are eight buttons, six gauges, the advice, the clock and the map.
    assert len(parts) == 17, (screen, [part["name"] for part in parts])
    found = list(faults(parts, screen))
    assert not found, f"on {screen}, {when}: {', '.join(found)}"


def start(tab, day):
    tab.visit()
    tab.wait_until("document.querySelector('.timetable')")
    tab.evaluate(f"document.querySelector('.day-{day}').click()")
    tab.wait_until("document.querySelector('.dashboard')")


def monday_can_be_ridden_on_each_phone(tab):
    for screen in PHONES:
        tab.set_screen(*screen)
        start(tab, "monday")
        check_dashboard(tab, screen, "at Monday's start")
        tab.tap(*measure(tab, ".pedal")[0]["middle"])
        tab.wait_until("Number(document.querySelector('.clock').textContent) < 50")

        # The pause screen grows with the text, and may have to be scrolled, but not to ride on.
        tab.tap(*measure(tab, "[aria-label=Pause]")[0]["middle"])
        tab.wait_until("document.querySelector('dialog')?.getAnimations().length === 0")
        [ride_on] = measure(tab, "dialog .primary")
        assert not list(faults([ride_on], screen)), (screen, ride_on)


def write(tab, texts):
    tab.evaluate(f"""for (const [selector, text] of Object.entries({texts!r}))
        for (const element of document.querySelectorAll(selector)) element.textContent = text""")


def ask_for_advice():
    """Has Stet list every piece of advice, so that none can be missed."""
    rules, listing = "site/src/rules/advice.stet", "Advice.all.map(advice => advice.text)"
    reply = subprocess.check_output(["stet", "eval", "--json", rules, listing])
    texts = json.loads(json.loads(reply)["lines"][0]["cases"][0]["results"][0])
    assert len(texts) == 10, texts
    return texts


# A ride that's waiting to start draws nothing afresh, so the words can be put in by hand.
def the_dashboard_fits_whatever_it_says(tab):
    all_advice = ask_for_advice()
    for day in DAYS:
        start(tab, day)

        # The town is under the panels, and is slow to draw at every size.
        tab.evaluate("document.querySelector('.stage').style.display = 'none'")
        tab.evaluate("document.querySelectorAll('.hold').forEach(it => it.classList.add('beaten'))")
        for screen in PHONES + OTHER_SCREENS:
            tab.set_screen(*screen)
            for advice, readings in zip(all_advice, itertools.cycle(LONG_READINGS)):
                write(tab, {".coach": advice, **readings})
                check_dashboard(tab, screen, f"on {day}, saying {advice!r}")


with open_tab(os.environ["SITE"]) as tab:
    tab.add_touch_screen()
    monday_can_be_ridden_on_each_phone(tab)
    the_dashboard_fits_whatever_it_says(tab)
