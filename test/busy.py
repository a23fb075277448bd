#!/usr/bin/env python3
"""Checks that what's drawn doesn't depend on how busy the page is.

A page test waits for the page after each step. A hand doesn't, so this sends its events on time.
"""
import random
import time

from chromium import Tab, serve_site
from links import LIFT, decode


def open_cleared(tab, site, keeps_drawing):
    tab.open(site)
    tab.click("Clear")
    if keeps_drawing:
        tab.click("Keep drawing")


def draw(tab, pointer, strokes):
    """Each stroke is a pause, the time between its points, and the points. Times are in seconds."""
    on_screen = tab.cloth_to_screen()
    due = time.time()
    for pause, pace, points in strokes:
        due += pause
        steps = [("down", points[0]), *[("move", point) for point in points[1:]], ("up", points[-1])]
        for step, point in steps:
            due += pace if step == "move" else 0
            time.sleep(max(due - time.time(), 0))
            send_step(tab, pointer, step, on_screen(point), due)
    tab.catch_up()


def send_step(tab, pointer, step, place, when):
    if pointer == "finger":
        kind = {"down": "touchStart", "move": "touchMove", "up": "touchEnd"}[step]
        tab.send("Input.dispatchTouchEvent", type=kind, touchPoints=[place], timestamp=when)
    else:
        kind = {"down": "mousePressed", "move": "mouseMoved", "up": "mouseReleased"}[step]
        tab.send("Input.dispatchMouseEvent", type=kind, pointerType=pointer, button="left",
                 buttons=int(step != "up"), clickCount=int(step != "move"), timestamp=when, **place)


def check_v_after_shading(tab, site):
    patches = [(0.1, 0.03, [(x + 2 * i, 100 + 60 * (i % 2)) for i in range(41)])
               for x in range(100, 701, 150)]
    v = (0.1, 0.4 / 24, [(700 + 5 * i, 480 - 15 * abs(i - 12)) for i in range(25)])

    open_cleared(tab, site, keeps_drawing=True)
    for patch in patches:
        draw(tab, "mouse", [patch])
    draw(tab, "mouse", [v])
    unhurried = decode(tab.fragment())

    tab.click("Undo")
    tab.click("Undo")
    tab.call("Emulation.setCPUThrottlingRate", rate=4)
    draw(tab, "mouse", [patches[-1], v])
    tab.call("Emulation.setCPUThrottlingRate", rate=1)
    hurried = decode(tab.fragment())
    assert hurried[-3:] == [(LIFT + 700, 300), (760, 480), (820, 300)], f"The V is {hurried[-3:]}."
    assert hurried == unhurried, "The figure isn't the one that waiting gives."


def hold_page(tab, spells):
    """Each spell is how many seconds from now the page is held, and for how long."""
    for start, length in spells:
        tab.evaluate(f"""setTimeout(() => {{
            for (const end = performance.now() + {1000 * length}; performance.now() < end;);
        }}, {1000 * start})""")


def check_any_strokes(tab, site, pointer, spells, rng):
    """The scribble is every point since the last long pause, however the page is held."""
    pauses = [0.1] + rng.sample([rng.uniform(0.1, 1.4), rng.uniform(1.6, 1.9)], 2)
    strokes = [(pause, 0.015, [(80 + 300 * i + 25 * step, rng.randint(60, 480)) for step in range(8)])
               for i, pause in enumerate(pauses)]
    first = max(i for i, pause in enumerate(pauses) if pause > 1.5)
    drawn = [points for _, _, points in strokes[first:]]

    open_cleared(tab, site, keeps_drawing=False)
    hold_page(tab, spells)
    draw(tab, pointer, strokes)
    scribble = tab.evaluate("""[...document.querySelectorAll('.scribble')]
        .map(line => [...line.points].map(point => [point.x, point.y]))""")
    seen = [list(map(tuple, line)) for line in scribble]
    assert seen == drawn, f"A {pointer} drew {drawn} after pauses of {pauses}, and got {seen}."


with Tab() as tab:
    site = serve_site()
    check_v_after_shading(tab, site)

    rng = random.Random(1)
    for pointer in ["mouse", "pen", "finger"]:
        throughout = [(0.05, 4)]
        now_and_then = [(start + rng.uniform(0, 0.2), rng.uniform(0.3, 0.8)) for start in range(4)]
        for spells in [throughout, now_and_then]:
            check_any_strokes(tab, site, pointer, spells, rng)
