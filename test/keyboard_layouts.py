#!/usr/bin/env python3
"""Checks P, R and F under other keyboard layouts. A page test has only a US keyboard."""
from functools import partial

from player import expect, play

ALT, CTRL, META = 1, 2, 4


def state(player):
    phase = player.read("document.querySelector('main').className.match(/phase-(\\w+)/)[1]")
    is_hurrying = player.read("document.querySelector('.hurry')?.ariaPressed == 'true'")
    return "hurrying" if is_hurrying else phase


def check_round(p, r, f, player):
    player.click("Pumpkin Patch")
    player.send_key("keyDown", f, "F")
    player.wait(4)
    expect((f, player.text(".progress")), (f, "Row 4 of 9"))
    player.send_key("keyUp", f, "F")
    expect(state(player), "playing")
    player.press(r, "R", CTRL)
    expect(state(player), "playing")
    for key, place, wanted in (p, "P", "paused"), (p, "P", "playing"), (r, "R", "looking_back"):
        player.press(key, place)
        expect((key, state(player)), (key, wanted))


def check_dvorak(player):
    player.click("Pumpkin Patch")
    for key, place, wanted in ("l", "P", "playing"), ("p", "R", "paused"), ("l", "P", "paused"):
        player.press(key, place)
        expect((key, state(player)), (key, wanted))


play([check_dvorak, partial(check_round, *"зка"), partial(check_round, *"πρφ")])
