#!/usr/bin/env python3
"""Checks that a paused field zooms and is dragged about. A page test's zoom ends as fingers lift."""
from player import expect, play


def expect_paused(player, view):
    expect((view, player.browser.becomes_true(player.tab, view)), (view, True))
    player.wait(1)
    expect((player.text(".controls button"), player.text(".purse")), ("Resume", "2 tokens"))


def check(player):
    player.click("Pumpkin Patch")
    player.use_phone(360, 640)
    player.wait(7)
    player.read("document.querySelector('[aria-label=Pause]').click()")

    player.slide(((150, 150), (60, 150)), ((210, 150), (300, 150)))
    expect_paused(player, "visualViewport.scale > 2")
    left = player.read("visualViewport.offsetLeft")
    player.slide(((250, 150), (100, 150)))
    expect_paused(player, f"visualViewport.offsetLeft > {left} + 20")
    player.slide(((20, 150), (165, 150)), ((340, 150), (195, 150)))
    expect_paused(player, "visualViewport.scale == 1")


play([check])
