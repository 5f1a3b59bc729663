#!/usr/bin/env -S python3 -B
"""Checks that a ride can be seen and played on small screens, and with larger text."""
import itertools
import os

from support.chromium import open_tab

# Each is a width, a height and the browser's font size.
PHONES = [
    (width, height, font_size)
    for width, height in [(390, 750), (360, 640), (320, 568), (568, 320)]
    for font_size in [16, 20, 24]
] + [(260, 500, 16)]

MEASURE = """selector => [...document.querySelectorAll(selector)].map(element => {
    const box = element.getBoundingClientRect()
    const [x, y] = [box.x + box.width / 2, box.y + box.height / 2]
    return {
        ...box.toJSON(),
        middle: [x, y],
        name: element.ariaLabel ?? element.className,
        is_button: element.matches("button"),
        is_on_top: element.contains(document.elementFromPoint(x, y)),
        spills: element.scrollWidth > element.clientWidth,
    }
})"""


def measure(tab, selector):
    return [part for part in tab.evaluate(f"({MEASURE})({selector!r})") if part["width"] > 0]


def overlap(one, other):
    return (max(one["left"], other["left"]) < min(one["right"], other["right"])
            and max(one["top"], other["top"]) < min(one["bottom"], other["bottom"]))


def faults(parts, screen):
    for part in parts:
        if not (0 <= part["left"] and part["right"] <= screen[0]
                and 0 <= part["top"] and part["bottom"] <= screen[1]):
            yield f"{part['name']} is off the screen"
        elif not part["is_on_top"]:
            yield f"{part['name']} is covered"
        if part["spills"]:
            yield f"{part['name']} has no room for its words"
        if part["is_button"] and min(part["width"], part["height"]) < 40:
            yield f"{part['name']} is too small for a finger"

    for one, other in itertools.combinations(parts, 2):
        if overlap(one, other):
            yield f"{one['name']} overlaps {other['name']}"


def check_dashboard(tab, screen, when):
    parts = measure(tab, ".dashboard button, .gauge, .coach, .departures, .minimap")

    # There are eight buttons, six gauges, the advice, the clock and the map.
    assert len(parts) == 17, (screen, [part["name"] for part in parts])
    found = list(faults(parts, screen))
    assert not found, f"on {screen}, {when}: {', '.join(found)}"


def start(tab, day):
    tab.visit()
    tab.wait_until("document.querySelector('.timetable')")
    tab.evaluate(f"document.querySelector('.day-{day}').click()")
    tab.wait_until("document.querySelector('.dashboard')")


def monday_can_be_ridden_on_each_phone(tab):
    for screen in PHONES:
        tab.set_screen(*screen)
        start(tab, "monday")
        check_dashboard(tab, screen, "at Monday's start")
        tab.tap(*measure(tab, ".pedal")[0]["middle"])
        tab.wait_until("Number(document.querySelector('.clock').textContent) < 50")


with open_tab(os.environ["SITE"]) as tab:
    tab.add_touch_screen()
    monday_can_be_ridden_on_each_phone(tab)
