#!/usr/bin/env python3
"""A stroke ends when its button is let go, wherever that happens and whatever else is held."""
import itertools
import time

from chromium import Player, expect, launch

KEYS = {"Look": "1", "Lane": "4", "Hamlet": "5", "Clear": "8"}

# From the shrine, plots 4, 14 and 38 lie one way, and the paddies on 2 and 8 the other.
LOWER_RIGHT, UPPER_LEFT = -45, 135


class Farmer(Player):
    def __init__(self, browser):
        super().__init__(browser)

        # A new game isn't saved until it changes, so this lays a lane and undoes it.
        self.begin_on_4("Lane")
        self.release("left")
        self.undo()
        self.first_pieces, self.first_view = self.pieces(), self.view()

    def begin_on_4(self, tool, drags=True):
        self.type(KEYS[tool])
        self.point(0.48, LOWER_RIGHT)
        self.press("left")
        if drags:
            self.point(0.51, LOWER_RIGHT)

    def changes(self):
        pieces = self.pieces()
        return [plot for plot, first in enumerate(self.first_pieces) if pieces[plot] != first]

    def outcome(self):
        return self.changes(), self.rice(), "still" if self.view() == self.first_view else "moved"


def let_go_in_another_tab(browser):
    for tool, changes, rice in [("Lane", [4], 29), ("Clear", [], 30), ("Look", [], 30)]:
        with Farmer(browser) as farmer:
            farmer.begin_on_4(tool)
            if tool == "Look":
                farmer.first_view = farmer.view()  # The little drag itself has moved it.
            farmer.visit_another_tab()
            farmer.release("left", is_heard=False)
            farmer.point(0.85, UPPER_LEFT)
            time.sleep(3)
            expect(farmer.outcome(), (changes, rice, "still"), f"{tool}, let go in another tab")
            farmer.undo()
            expect(farmer.outcome(), ([], 30, "still"), f"{tool}, after one Undo")


def go_on_with_the_right_button(browser):
    with Farmer(browser) as farmer:
        farmer.begin_on_4("Clear")
        farmer.press("right")
        farmer.release("left")
        farmer.point(0.85, UPPER_LEFT)
        expect(farmer.outcome(), ([], 30, "moved"), "Clear, and then the right button alone")


def rest_with_the_right_button(browser):
    with Farmer(browser) as farmer:
        farmer.begin_on_4("Lane")
        farmer.point(0.9, LOWER_RIGHT)
        farmer.press("right")
        farmer.release("left")
        time.sleep(5)
        expect(farmer.outcome(), ([4, 14, 38], 27, "still"), "a rest with the right button alone")


def swap_left_for(farmer, button):
    farmer.press(button)
    farmer.release("left")


ENDINGS = {
    "let go": lambda farmer: farmer.release("left"),
    "let go unheard": lambda farmer: farmer.release("left", is_heard=False),
    "swapped for the right": lambda farmer: swap_left_for(farmer, "right"),
    "swapped for the middle": lambda farmer: swap_left_for(farmer, "middle"),
    "held while the tab was hidden": Farmer.visit_another_tab,
    "held while the window was left": lambda farmer: farmer.ask("dispatchEvent(new Event('blur'))"),
}

PRESSES = [("Look", True), ("Lane", True), ("Clear", True), ("Clear", False), ("Hamlet", False)]


def end_in_every_way(browser):
    """Once a press has ended, the mouse changes no plot, and moves the land only by a button."""
    with Farmer(browser) as farmer:
        for case in itertools.product(PRESSES, ENDINGS, ["sweep", "press again", "lift"]):
            (tool, drags), ending, sequel = case
            farmer.type("h")
            farmer.begin_on_4(tool, drags)
            ENDINGS[ending](farmer)
            pieces, view, held = farmer.pieces(), farmer.view(), set(farmer.held)
            if sequel == "press again" and "left" not in held:
                farmer.point(1.2, UPPER_LEFT)
                farmer.press("left")
            if sequel != "lift":
                for degrees in [135, 45, -45, -135]:
                    farmer.point(0.5, degrees)
                if "left" not in held:
                    expect(farmer.view() != view, bool(held), f"whether the land moved, {case}")
            for button in sorted(farmer.held, reverse=True):
                farmer.release(button)
            assert farmer.pieces() == pieces, f"a plot changed, {case}"
            farmer.undo()
            expect(farmer.changes(), [], f"after one Undo, {case}")

            # That may have been a click that glided, after which a tool waits half a second.
            if sequel == "lift" and not drags:
                time.sleep(0.55)


with launch() as browser:
    let_go_in_another_tab(browser)
    go_on_with_the_right_button(browser)
    rest_with_the_right_button(browser)
    end_in_every_way(browser)
