# Reviews

## 2027-01-09, of 4cf5ae6

I played the page in Chromium, with mouse, touch and key input sent through DevTools, and with no
physical mouse or phone. There are three bugs. Each input starts from a new game, and plots are
numbered as in a save. The first two are at 1280 by 800, paused, with the shrine brought to the
center by H.

### Bugs, worst first

**1. If the button is let go in another tab, the mouse goes on clearing with no button down.**

- Input: with Clear, press on plot 4 and drag a little. Switch to another tab, let go there, and
  come back. With no button down, move the mouse across the shrine to the upper left, to 0.85 of
  the radius, and leave it for three seconds.
- Right: nothing changes. The button is up, and README.md says that the land stops when a tab is
  hidden, "since the button may be let go unheard".
- Seen: the paddies on 2 and 8 are cleared, the store goes from 30 to 36, and the land starts to
  slide. On land that's all hedges, it cleared 2, 8, 24, 62 and 346, right out to the border. One
  Undo brings them back.

**2. If the left button is let go while the right is down, the stroke goes on.**

- Input: with Clear, press on 4 and drag a little. Press the right button, let go of the left, and
  drag across the shrine to the upper left, to 0.85 of the radius.
- Right: the stroke ends with the left button, and nothing more is cleared. README.md gives the
  right button as a way to move with any tool, and SPEC.md says that moving the view never loses
  anything built. The same drag with the right button alone does just move the view.
- Seen: the view stays where it is, the paddies on 2 and 8 are cleared, and the store is 36. One
  Undo brings them back.
- It slides too. With Lane, drag out from 4 to nine tenths of the radius, and at once press the
  right button and let go of the left. The lanes should end at 38, with 27 sacks. Five seconds later
  there are also lanes on 94, 222 and 516, and the store is 24.

**3. On a small phone, a sign by the bottom buttons doesn't take a tap.**

- Input: at 375 by 667, in the opening view, tap the middle of the Ginkgo sign.
- Right: the view glides to Ginkgo's gate, as README.md says. The other seven signs work there.
- Seen: nothing happens, though the sign is in plain sight. It's the same at 360 by 640, and for
  Cedar at 667 by 375. At 568 by 320, Pause covers most of Ginkgo, and the tap pauses the game.

### For the owner to decide

- **Should a small wobble count as a drag?** With Lane, press on 38 at nine tenths of the radius,
  and move the mouse 5 pixels and back. Three seconds later the land has slid, and 94 and 222 are
  laid. With 4 pixels it's still a click. A rest allows a tremble of 9.
- **A killed browser loses recent play, with no warning.** I killed it 50 seconds into a game, and
  10 after laying a lane. It came back without the lane, and with 34 sacks in place of 57.
- **A damaged save is replaced by a new game.** The page says so, and the old text is kept under
  `paddies.unread`, but the page offers no way to get it back.
- **A double click on "Back to the fields" can use the tool.** At 1920 by 1000 with Clear in hand,
  the second click cleared plot 7, which had been behind the button.
- **Undo in the middle of a slide doesn't stop it.** In the ticket's first case, Ctrl+Z just after
  94 takes away four lanes. The stroke then lays 94 again, and 222 and 516, cut off from the shrine.
- **Undo goes back only 200 steps,** and neither README.md nor the guide says so.
- **At 568 by 320,** the tools' names overlap, and the panels are wider than their column.

### What held

- The ticket's cases, apart from the undragged press of case 2, for which see the wobble above.
  Twin lanes is all in sight at each of the first six decrees, wherever the mouse is.
- Seventy random steered strokes on crowded land, by mouse and finger, on six sizes of screen. For
  each that changed anything, the rice added up, the land stopped at the lift, and one Undo and one
  Redo were exact. Roaming far into the wilds afterward lost nothing.
- Eight random estates, for 170 beats each, against a separate model of the tiling and the roads.
  Every loaded carrier took the model's way, and the store and the towns added up to the sack.
- Letting go outside the disk, opening the guide in mid-stroke, full storage, and six kinds of
  damaged save.
- Building in one tab while another was earning, 150 times. README.md warns that two saves at once
  may lose one, but none was lost.

## 2027-01-09, of 4848476

The code is as it was for the review above, so I looked where that one didn't, and didn't try its
three bugs again. I played the released build in headless Chromium, with input sent through
DevTools, and with no physical mouse, pen or phone. There are two more bugs, and neither loses
anything that's saved. Each input starts from a new game at 1280 by 800.

### Bugs, worst first

**1. After the browser resets its graphics, the land is blank.**

- Input: with the canvases drawn by the GPU, restart the browser's graphics, as a driver's reset
  does, and touch nothing. I sent `Browser.crashGpuProcess` through DevTools, to a Chromium started
  with `--ignore-gpu-blocklist --enable-gpu-rasterization --use-gl=angle --use-angle=swiftshader
  --enable-unsafe-swiftshader`.
- Right: the land is drawn again, since the browser gives both canvases back. Each gets its
  `contextrestored` event.
- Seen: every plot and building is gone, with no message, and the carriers walk on an empty disk.
  It was still so 30 seconds later, and it happened in three tries of three. The land comes back
  when the view moves or a plot changes. Tools work meanwhile: a click with Clear on the blank disk
  took the hamlet on 6.

**2. After a click on a sign, Enter does nothing.**

- Input: press 6 for Granary, click the Cedar sign, wait for the glide to end, and press Enter.
- Right: a granary on 385, Cedar's gate, and 5 sacks in store. The gate is outlined, the sign has
  gone, and no other button has the focus. The guide says that "Enter uses the tool on the one
  that's outlined".
- Seen: nothing is laid or said, and the store is still 30. After pressing 6 again, Enter lays it.

### For the owner to decide

- **Should charters be able to end a game for good?** Play until there are 58 sacks, clear all
  that's built, and buy two charters. That leaves 2 sacks and bare land, and earning anything takes
  40, for a paddy, a hamlet and a granary. Undo says "Not enough rice", so only starting over helps.
  Nothing warns of it, though the guide says of clearing, "so try anything".
- **Should Enter build after a tool is chosen with the mouse?** Click Lane, point at plot 4 and
  press Enter. Nothing is laid, since the button keeps the key. It works if Lane is chosen by 4.
- **The Buy buttons move as the mouse leaves the land,** because the report above them changes its
  height. From plot 4 in the opening view they drop 18 pixels. With ring 6 all hedges I saw 37, and
  a row is about 46. I bought no wrong charter this way, but there are no refunds.
- **The sixth decree's lesson** says that "each step along them adds two more". The chart under it
  reads 1, 2, 4, 6, 8, so the first step adds one.
- **Refusals pile up.** Eight quick clicks on plots that are taken gave eight notices, many of them
  the same, which hid Towns and the button that glides to the shrine.
- **On a Russian keyboard,** the key for P doesn't pause.

### What held

- The words of 828 reports, and the rate a minute, on three random full estates, against a separate
  model of water, enclosures, villages, loads and trade roads. So did the words for 40 random cords.
- 3,600 random clicks, strokes, keys, scrolls and resizes, by mouse and finger. Nothing panicked,
  the rice always added up, and Undo led back to the first land and Redo forward again.
- The lanes of the ticket's first case, with a pen, and at nine mixes of zoom and screen scale.
- Three estates with all the land built on, one of them in festival. Each ran at 60 frames a second.
- The sixth decree, by following its own hint.
- Closing a second tab 40 times, going to another page and back, and storage that's blocked, where
  play goes on and the page says that it can't save.
- Double taps on a reward and on a town's glide button, and a double click on a notice's cross. None
  bought or undid anything. On 19 sizes of screen, "Erase and start over" is never where "Start
  over" was, and the page never scrolls sideways.
