#!/usr/bin/env python3
"""Checks that the saved picture's key gives each family's own fate.

A page test sees only a picture's pixels, so this notes the words as they're painted on it.
"""
from player import expect, play

NOTE_WORDS = """
  const { fillText } = CanvasRenderingContext2D.prototype, { toBlob } = HTMLCanvasElement.prototype;
  CanvasRenderingContext2D.prototype.fillText = function (text, ...rest) {
    (this.canvas.words ??= []).push(text);
    fillText.call(this, text, ...rest);
  };
  HTMLCanvasElement.prototype.toBlob = function (...rest) {
    window.savedWords = this.words;
    toBlob.call(this, ...rest);
  };
"""


def check(player):
    player.click("Play First Furrow")

    # The coach is waiting at each of these.
    for seconds in [13, 7]:
        player.wait(seconds)
        player.click("Skip the wall")

    player.wait(100)
    player.click("Save the maze")
    expect(
        player.read("window.savedWords"),
        [
            "Ahead of the Corn",
            "First Furrow: 1 of 3 families out, 2 openings, 1 reunion",
            "Abaras: trapped",
            "Brennans: trapped",
            "Castillos: out",
        ],
    )


play([check], NOTE_WORDS)
