#!/usr/bin/env python3
"""Checks that only the mouse's main button draws or bumps. A page test can't drag with another."""
from chromium import Tab, serve_site
from links import encode

PEAK = encode([(200, 400), (500, 100), (800, 400)])
ACROSS_THE_CLOTH = ((240, 300), (450, 300))
FROM_THE_CUSHION = ((500, 90), (500, 120))

# These are the DevTools protocol's numbers.
BUTTON_BITS = {"left": 1, "right": 2, "middle": 4}
CTRL = 2


def state_of(tab):
    """The address, whether Undo is disabled, and how many things are being drawn or bumped."""
    return (tab.fragment(), tab.evaluate(f"{tab.control('Undo')}.disabled"),
            tab.evaluate("document.querySelectorAll('.sketch, .cushion.bumped').length"))


def drag(tab, places, button, modifiers=0):
    """Returns the page's state just before the button is let go, and just after."""
    start, end = map(tab.cloth_to_screen(), places)
    mouse = {"button": button, "modifiers": modifiers, "buttons": BUTTON_BITS[button]}
    tab.call("Input.dispatchMouseEvent", type="mousePressed", clickCount=1, **mouse, **start)
    tab.call("Input.dispatchMouseEvent", type="mouseMoved", **mouse, **end)
    held = state_of(tab)
    mouse["buttons"] = 0
    tab.call("Input.dispatchMouseEvent", type="mouseReleased", clickCount=1, **mouse, **end)
    return held, state_of(tab)


with Tab() as tab:
    address = f"{serve_site()}#{PEAK}"
    untouched = (PEAK, True, 0)
    for places in [ACROSS_THE_CLOTH, FROM_THE_CUSHION]:
        for button, modifiers in [("right", 0), ("middle", 0), ("left", CTRL)]:
            tab.open(address)
            states = drag(tab, places, button, modifiers)
            assert states == (untouched, untouched), f"The {button} button gave {states}."

    # The same drags do something with the main button alone.
    tab.open(address)
    drawn = (encode(ACROSS_THE_CLOTH), False, 0)
    assert drag(tab, ACROSS_THE_CLOTH, "left") == ((PEAK, True, 1), drawn)
    tab.open(address)
    assert drag(tab, FROM_THE_CUSHION, "left") == ((PEAK, True, 1), (PEAK, True, 1))
