#!/usr/bin/env python3
"""Reads a tube with a pen and a mouse in the built page.

A page test has no pen, so this drives Chromium.
"""
import itertools
import chromium

# In a window of this size, the picture has two pixels to each of the world's units.
WIDTH, HEIGHT = 524, 224
SKIN, AIR, PANEL = (375, 186), (412, 20), (150, 100)
TUBES = {SKIN: "Copper tube", AIR: None}


def open_jar(tab):
    # Coarse pixels are quicker to draw in software.
    tab.resize(WIDTH, HEIGHT, 0.25)
    tab.open_jar()
    for label in ["Pause", "Look"]:
        tab.press(label)


def reading(tab):
    """The name of the tube that's being read."""
    tab.settle()
    return tab.evaluate("document.querySelector('#reading h2')?.firstChild.textContent")


def check(tab):
    """Either one reads what it hovers over. Once it has left, only a pen's last tap is still read."""
    open_jar(tab)
    for device in ["pen", "mouse"]:
        kept = None
        for tapped, hovered in itertools.product([None, SKIN, None, AIR, SKIN], [None, SKIN, AIR]):
            case = f"a {device} that tapped {tapped} and then hovered over {hovered}"
            if tapped:
                tab.tap(device, tapped)
                kept = TUBES[tapped] if device == "pen" else None
                assert reading(tab) == TUBES[tapped], case
            if hovered:
                tab.move(device, hovered)
                assert reading(tab) == TUBES[hovered], case
            if tapped or hovered:
                tab.move(device, PANEL)
                assert reading(tab) == kept, f"{case} and left"


chromium.run(check)
