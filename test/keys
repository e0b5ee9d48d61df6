#!/usr/bin/env python3
"""Keys that a page test can't hold while it turns the wheel, or would take minutes to press."""
import time

from chromium import Player, expect, launch, wait_until


def point_at_4(player):
    player.point(0.48, -45)


def turn_the_wheel_with_a_key_held(player):
    point_at_4(player)
    before = player.view()
    for key in ["ctrl", "meta"]:
        player.turn_wheel(holding=key)
        time.sleep(0.5)
        expect(player.view(), before, f"the view after the wheel with {key} held")
    player.turn_wheel()
    wait_until(lambda: player.view() != before, "the wheel alone moved the land")


def undo_as_far_as_it_goes(player):
    def state():
        can_undo = player.ask("!document.querySelector('[aria-label=Undo]').disabled")
        return player.pieces()[4], player.rice(), can_undo

    # This lays a lane and clears it, in turn.
    point_at_4(player)
    for step in range(201):
        player.type(["8" if step % 2 else "4", "Enter"])
    for _ in range(199):
        player.undo()
    expect(state(), ("meadow", 30, True), "after 199 steps back")
    for tries in [200, 201]:
        player.undo()
        expect(state(), ("lane", 29, False), f"after Undo was tried {tries} times")


with launch() as browser:
    for check in [turn_the_wheel_with_a_key_held, undo_as_far_as_it_goes]:
        with Player(browser) as player:
            check(player)
