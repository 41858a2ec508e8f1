#!/usr/bin/env python3
"""Checks P, R and F under other keyboard layouts. A page test has only a US keyboard."""
from functools import partial

from player import expect, play

ALT, CTRL, META = 1, 2, 4
ORDERS = {"P": "paused", "R": "looking_back", "F": "hurrying"}

# Cyrillic in both cases, Greek, Hebrew, Arabic, Armenian, Georgian, Thai, Hangul, kana, Adlam, and
# Devanagari, whose keyboard has a vowel sign in the place of R.
OTHER_LETTERS = "зЗрρפحպპยㅔせ\U0001e928जी"
LATIN_OR_NO_LETTER = [*"prfPRFléıřßþŋ;1§€", "Dead"]

SPY = "addEventListener('keydown', event => window.lastKey = event)"


def state(player):
    phase = player.read("document.querySelector('main').className.match(/phase-(\\w+)/)[1]")
    is_hurrying = player.read("document.querySelector('.hurry')?.ariaPressed == 'true'")
    return "hurrying" if is_hurrying else phase


def check_round(p, r, f, player):
    player.click("Pumpkin Patch")
    player.send_key("keyDown", f, "F")
    player.wait(4)
    expect((f, player.text(".progress")), (f, "Row 4 of 9"))
    player.send_key("keyUp", f, "F")
    expect(state(player), "playing")
    player.press(r, "R", CTRL)
    expect(state(player), "playing")
    for key, place, wanted in (p, "P", "paused"), (p, "P", "playing"), (r, "R", "looking_back"):
        player.press(key, place)
        expect((key, state(player)), (key, wanted))


def check_dvorak(player):
    player.click("Pumpkin Patch")
    for key, place, wanted in ("l", "P", "playing"), ("p", "R", "paused"), ("l", "P", "paused"):
        player.press(key, place)
        expect((key, state(player)), (key, wanted))


def outcome(player, key, place, modifiers=0):
    """What a key does during play, and whether the page keeps it from the browser."""
    player.send_key("keyDown", key, place, modifiers)
    found = state(player), player.read("lastKey.defaultPrevented")
    player.send_key("keyUp", key, place, modifiers)
    if state(player) != "playing":
        player.press("Escape", "X")
        player.press("p", "P")
    expect(state(player), "playing")
    return found


def check_every_kind_of_key(player):
    player.click("Pumpkin Patch")
    for key in [*OTHER_LETTERS, *LATIN_OR_NO_LETTER]:
        for place in "PRFK":
            letter = place if key in OTHER_LETTERS else key.upper()
            wanted = ORDERS.get(letter, "playing"), letter in ORDERS
            expect((key, place, outcome(player, key, place)), (key, place, wanted))

    for key, place in zip("зкаprf", "PRFPRF"):
        for held in ALT, CTRL, META, CTRL | ALT:
            expect((key, held, outcome(player, key, place, held)), (key, held, ("playing", False)))


rounds = [partial(check_round, *letters) for letters in ("зка", "πρφ")]
play([check_every_kind_of_key, check_dvorak, *rounds], SPY)
