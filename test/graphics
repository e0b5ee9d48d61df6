#!/usr/bin/env python3
"""After the browser resets its graphics, everything is drawn as it was before."""
import time

from chromium import Player, expect, launch, wait_until

# These have the canvases drawn by a GPU, in software.
ON_GPU = [
    "--ignore-gpu-blocklist",
    "--enable-gpu-rasterization",
    "--use-gl=angle",
    "--use-angle=swiftshader",
    "--enable-unsafe-swiftshader",
]

CANVASES = "[...document.querySelectorAll('canvas')]"

# Chromium takes a canvas off the GPU once its pixels have been read, so this reads a copy.
CHECKSUM = """canvas => {
  const pen = new OffscreenCanvas(canvas.width, canvas.height).getContext('2d')
  pen.drawImage(canvas, 0, 0)
  const bytes = pen.getImageData(0, 0, canvas.width, canvas.height).data
  return [canvas.id, bytes.reduce((sum, byte) => (sum * 31 + byte) >>> 0, 0)]
}"""


def pictures(player):
    player.next_frame()
    return dict(player.ask(f"{CANVASES}.map({CHECKSUM})"))


def check_reset(player, when, is_hidden=False):
    def crash():
        player.browser.send("Browser.crashGpuProcess")

    before = pictures(player), player.saved()
    player.ask(f"window.lost = new Set({CANVASES})")
    player.ask("addEventListener('contextrestored', event => lost.delete(event.target), true)")
    if is_hidden:
        player.visit_another_tab(meanwhile=crash)
    else:
        crash()
    wait_until(lambda: player.ask("lost.size") == 0, "the canvases were given back")
    time.sleep(1)
    expect((pictures(player), player.saved()), before, f"a second after a reset {when}")


with launch(*ON_GPU) as browser, Player(browser) as player:
    check_reset(player, "in a new game")

    # These lay a hedge, and pull a cord.
    for key, directions in [("7", [-45]), ("9", [45, -135])]:
        player.type(key)
        for degrees in directions:
            player.point(0.5, degrees)
            player.press("left")
            player.release("left")
    expect(player.rice(), 28, "the store after laying a hedge")
    check_reset(player, "for the second time, with a hedge and a cord")

# Chromium gives up on a GPU that has crashed three times, so this starts another.
with launch(*ON_GPU) as browser, Player(browser) as player:
    check_reset(player, "while the tab was hidden", is_hidden=True)
