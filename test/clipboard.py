#!/usr/bin/env python3
"""Checks Copy link in a browser that refuses to copy, which a page test's never does."""
import time

from chromium import Tab, serve_site
from links import decode

REFUSAL = "This browser wouldn't copy the link. Copy it from the address bar."

with Tab() as tab:
    tab.call("Browser.setPermission", permission={"name": "clipboard-write"}, setting="denied")
    tab.open(serve_site())
    assert tab.fragment() == "", "The address already has a figure."

    tab.click("Copy link")
    deadline = time.time() + 30
    while REFUSAL not in tab.evaluate("document.body.innerText"):
        assert time.time() < deadline, "The page didn't say that the link wasn't copied."
        time.sleep(0.05)

    link = tab.fragment()
    assert link.startswith("59.AEYBfACW") and len(decode(link)) == 59, f"The address has {link}."
