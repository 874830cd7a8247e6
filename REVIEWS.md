# Reviews

## 2027-01-08, of commit 8746abc

One bug, which is rare, and six things for the owner to decide.

### What was tried

- **The built page, in Chromium on a software GPU.** Random drags and keys from day 25 to day 162 at
  16×, with 15 reloads: the nutrients always added up, and each reload gave the same almanac.
  Silting all of that plain left no channel or new pool.
- Drags that end on the toolbar or under a dialog, panning, pinches, and keys with a dialog or the
  slider focused. Names that are blank, too long, markup, paths, emoji or Hebrew, and saved
  pictures. Thirteen quick presses of New floodplain, two tabs, deleting the plain of a stopped tab,
  storage that's full or cleared, and the page from before silting.
- **The simulation alone,** for ten years on three plains. Each was left alone, and silted in five
  ways, from a pool's rim to the whole plain daily, at noon, just before dusk or at night. No hippo
  rested uncovered, was out foraging by day, waded for over 18 seconds or fasted for over two nights
  running, and the nutrients added up at every tick.

### The bug

**A paused plain is lost without warning after the browser clears its storage.**

- **Input.** Run the first plain to night 25, and pause it. With the page still open, clear the
  site's data (here by DevTools' `Storage.clearDataForOrigin`). Wait 12 seconds, and press New
  floodplain.
- **The right answer.** The plain, which is still whole on the screen, is saved again, or else the
  page says that it's unsaved and asks before leaving it. README.md says that the open plain saves
  itself every 5 seconds and on moving to another, and that a new floodplain destroys nothing. A
  plain that's running through the same clearing is saved again, and outlasts a reload.
- **What it did.** It gave no warning, and the atlas read "0 of 12 plains". New floodplain asked
  nothing, and then the atlas had just "Floodplain 1", on day 1. The 25 days were gone. A reload in
  its place, 30 seconds after the clearing, lost them too, and the browser didn't ask.

### For the owner to decide

These were all seen, and none breaks a stated rule. The first two matter because silting can't be
undone.

1. **A past day's map can be silted blind.** In night 25, switch to silting, slide the map back to
   day 2, and drag from (12, 58) to (40, 74), where it shows only grass. The map shows nothing, and
   today's plain has mud over two pools. Should the brush work on a past map?
2. **A slip of the hand silts.** With silting on, a double click on the open plain's row in the
   atlas closes it, and silts the ground that was behind the row. A pinch whose first finger slides
   20 pixels before the second lands silts under that finger, which here covered most of a pool.
3. **A second tab discards what the first couldn't save.** Fill the storage in night 25, play on to
   day 30, and open the page in another tab. That one has night 25, and the first stops and drops
   its warning. Even with room again, it only offers the latest save, and doesn't say that five days
   will go.
4. **An older page calls today's saves damaged,** even of a plain that was never silted, and a
   damaged save can only be deleted. So after a rollback, a viewer may delete sound plains.
5. **A pool that's still in use can leave the tally.** At noon on day 25 of the unsown first plain,
   silt the cell (67, 15). At dusk the count of new pools is 8 and not 9, though 18 of that pool's
   41 m² still cover a grown hippo, and six hippos are resting there.
6. **The last few seconds' work is lost on a reload.** Silt a paused plain, and reload a second
   later. The browser doesn't ask, and the mud is gone.
