#!/usr/bin/env python3
"""Checks that the saved picture's key gives each family's own fate, and that its tally fits.

A page test sees only a picture's pixels, so this notes the words as they're painted on it.
"""
from player import expect, play

NOTE_WORDS = """
  const { fillText } = CanvasRenderingContext2D.prototype, { toBlob } = HTMLCanvasElement.prototype;
  CanvasRenderingContext2D.prototype.fillText = function (text, ...rest) {
    (this.canvas.words ??= []).push(text);
    this.letterSpacing = window.letterSpacing ?? "0px";
    fillText.call(this, text, ...rest);
  };
  HTMLCanvasElement.prototype.toBlob = function (...rest) {
    window.savedWords = this.words;
    const margin = this.getContext("2d").getImageData(this.width - 65, 0, 65, this.height).data;
    window.isMarginBlank = margin.every((sample, i) => sample == margin[i % 4]);
    toBlob.call(this, ...rest);
  };
"""


def the_key_gives_each_fate(player):
    player.click("Play First Furrow")

    # The coach is waiting at each of these.
    for seconds in [13, 7]:
        player.wait(seconds)
        player.click("Skip the wall")

    player.wait(100)
    player.click("Save the maze")
    expect(
        player.read("window.savedWords"),
        [
            "Ahead of the Corn",
            "First Furrow: 1 of 3 families out, 2 openings, 1 reunion",
            "Abaras: trapped",
            "Brennans: trapped",
            "Castillos: out",
        ],
    )


def the_tally_counts_a_retry_and_fits(player):
    player.click("Pumpkin Patch")
    player.wait(7)
    player.click("Skip the wall")
    player.wait(18)
    player.click("Go back")
    player.retry_from(4)

    # These come at about 21.6, 49.9, 50.7 and 56.4 seconds.
    for seconds in [9.4, 28.2, 0.8, 5.8]:
        player.wait(seconds)
        player.click("Skip the wall")

    player.wait(35)

    # This stands in for a much wider typeface.
    player.read("window.letterSpacing = '10px'")
    player.click("Save the maze")
    tally = "Pumpkin Patch: 4 of 4 families out, 5 openings, 3 reunions, 1 retry"
    expect(player.read("[savedWords[1], isMarginBlank]"), [tally, True])


def the_tally_gives_a_wild_fields_number(player):
    player.type("Wild Field number", "4821")
    player.click("Play this number")
    player.wait(95)
    player.click("Save the maze")
    tally = "Wild Field 4821: 0 of 6 families out, 0 openings, 0 reunions"
    expect(player.read("[savedWords[1], isMarginBlank]"), [tally, True])


play(
    [
        the_key_gives_each_fate,
        the_tally_counts_a_retry_and_fits,
        the_tally_gives_a_wild_fields_number,
    ],
    NOTE_WORDS,
)
