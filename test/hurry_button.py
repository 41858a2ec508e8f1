#!/usr/bin/env python3
"""Checks that only the main mouse button hurries. A page test can't hold any other down."""
from functools import partial

from player import expect, play

ROW_REACHED = {"left": "Row 4 of 9", "middle": "Row 3 of 9", "right": "Row 3 of 9"}


def check(button, player):
    player.click("Pumpkin Patch")
    player.hold("Hold to hurry", button)
    player.wait(4)
    expect((button, player.text(".progress")), (button, ROW_REACHED[button]))


play([partial(check, button) for button in ROW_REACHED])
