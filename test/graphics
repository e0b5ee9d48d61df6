#!/usr/bin/env python3
"""After the browser resets its graphics, everything is drawn as it was before."""
import time

from chromium import Player, expect, launch, wait_until

# These have the canvases drawn by a GPU, in software.
ON_GPU = [
    "--ignore-gpu-blocklist",
    "--enable-gpu-rasterization",
    "--use-gl=angle",
    "--use-angle=swiftshader",
    "--enable-unsafe-swiftshader",
]

CANVASES = "[...document.querySelectorAll('canvas')]"

# Chromium takes a canvas off the GPU once its pixels have been read, so this reads a copy.
CHECKSUM = """canvas => {
  const pen = new OffscreenCanvas(canvas.width, canvas.height).getContext('2d')
  pen.drawImage(canvas, 0, 0)
  const bytes = pen.getImageData(0, 0, canvas.width, canvas.height).data
  return [canvas.id, bytes.reduce((sum, byte) => (sum * 31 + byte) >>> 0, 0)]
}"""


def pictures(player):
    player.next_frame()
    return dict(player.ask(f"{CANVASES}.map({CHECKSUM})"))


def reset_graphics(player):
    player.ask(f"window.lost = new Set({CANVASES})")
    player.ask("addEventListener('contextrestored', event => lost.delete(event.target), true)")
    player.browser.send("Browser.crashGpuProcess")
    wait_until(lambda: player.ask("lost.size") == 0, "the canvases were given back")


with launch(*ON_GPU) as browser, Player(browser) as player:
    before = pictures(player), player.saved()
    reset_graphics(player)
    time.sleep(1)
    expect((pictures(player), player.saved()), before, "a second after a reset")
