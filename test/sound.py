#!/usr/bin/env python3
"""Checks which notes the page starts, which a page test can't hear."""
from functools import partial

from player import expect, play

# Each note is kept as a number of semitones above concert A.
NOTE_PITCHES = """
  const { start } = OscillatorNode.prototype;
  window.notes = [];
  OscillatorNode.prototype.start = function (...rest) {
    notes.push(Math.round(12 * Math.log2(this.frequency.value / 440)));
    start.call(this, ...rest);
  };
"""

OPENING = [3, 10]
REUNION = [3, 7, 10, 15, 19]
TRAPPING = [-5, -6, -9, -14]
REFUSAL = [-14]
WINNING = [-2, 3, 7, 10, 7, 10, 15]
LOSING = [3, -2, -9]


def press_in_pumpkin_patch(player, at):
    player.click("Pumpkin Patch")
    player.wait(at)
    player.click("Skip the wall")
    player.wait(8 - at)


def an_opening_and_a_reunion_each_play_their_tune(player):
    press_in_pumpkin_patch(player, at=7)
    expect(player.read("notes"), OPENING + REUNION)


def a_press_that_gets_no_words_still_sounds(player):
    press_in_pumpkin_patch(player, at=7.4)
    expect(player.text(".remark"), "The Abaras are trapped.")
    expect(player.read("notes"), TRAPPING + REFUSAL)


def with_sound_off_no_note_is_started(player):
    player.click("Sound")
    press_in_pumpkin_patch(player, at=7)
    expect((player.text(".purse"), player.read("notes")), ("3 tokens", []))

    # The rest of the round has trappings, and then the closing tune.
    player.wait(60)
    expect((player.text("h1"), player.read("notes")), ("Lost in the corn", []))


def old_news_is_not_sounded_again(player):
    press_in_pumpkin_patch(player, at=7)
    player.wait(17)
    for button in ["Go back", "Later"]:
        player.click(button)
        player.wait(1)

    player.retry_from(5)
    player.wait(1)
    expect(player.text(".remark"), "The Abaras and Brennans are trapped.")
    expect(player.read("notes"), OPENING + REUNION + TRAPPING)

    # Nor is the closing tune, on coming back to the results.
    player.wait(50)
    heard = player.read("notes")
    for button, title in [("Go back", "Pumpkin Patch"), ("Cancel", "Lost in the corn")]:
        player.click(button)
        player.wait(1)
        expect((player.text("h1"), player.read("notes")), (title, heard))


def a_round_closes_with(tune, headline, presses, phone, player):
    player.click("Play First Furrow")
    if phone:
        player.use_phone(*phone)

    for before, at in zip([0, *presses], presses):
        player.wait(at - before)
        player.click("Skip the wall")

    while player.text("h1") == "First Furrow":
        player.read("notes.length = 0")
        player.wait(1)

    expect((player.text("h1"), player.read("notes")), (headline, tune))


play(
    [
        an_opening_and_a_reunion_each_play_their_tune,
        a_press_that_gets_no_words_still_sounds,
        with_sound_off_no_note_is_started,
        old_news_is_not_sounded_again,
        partial(a_round_closes_with, WINNING, "Everyone got out!", [13, 20, 40], None),
        partial(a_round_closes_with, WINNING, "All out, all together!", [13, 20, 42.6], (800, 280)),
        partial(a_round_closes_with, LOSING, "Some got out", [13, 20], (800, 280)),
    ],
    NOTE_PITCHES,
)
