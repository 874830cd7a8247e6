# Reviews

## 2027-01-08, of commit 8746abc

One bug, which is rare, and six things for the owner to decide.

### What was tried

- **The built page, in Chromium on a software GPU.** Random drags and keys from day 25 to day 162 at
  16×, with 15 reloads: the nutrients always added up, and each reload gave the same almanac.
  Silting all of that plain left no channel or new pool.
- Drags that end on the toolbar or under a dialog, panning, pinches, and keys with a dialog or the
  slider focused. Names that are blank, too long, markup, paths, emoji or Hebrew, and saved
  pictures. Thirteen quick presses of New floodplain, two tabs, deleting the plain of a stopped tab,
  storage that's full or cleared, and the page from before silting.
- **The simulation alone,** for ten years on three plains. Each was left alone, and silted in five
  ways, from a pool's rim to the whole plain daily, at noon, just before dusk or at night. No hippo
  rested uncovered, was out foraging by day, waded for over 18 seconds or fasted for over two nights
  running, and the nutrients added up at every tick.

### The bug

**A paused plain is lost without warning after the browser clears its storage.**

- **Input.** Run the first plain to night 25, and pause it. With the page still open, clear the
  site's data (here by DevTools' `Storage.clearDataForOrigin`). Wait 12 seconds, and press New
  floodplain.
- **The right answer.** The plain, which is still whole on the screen, is saved again, or else the
  page says that it's unsaved and asks before leaving it. README.md says that the open plain saves
  itself every 5 seconds and on moving to another, and that a new floodplain destroys nothing. A
  plain that's running through the same clearing is saved again, and outlasts a reload.
- **What it did.** It gave no warning, and the atlas read "0 of 12 plains". New floodplain asked
  nothing, and then the atlas had just "Floodplain 1", on day 1. The 25 days were gone. A reload in
  its place, 30 seconds after the clearing, lost them too, and the browser didn't ask.

### For the owner to decide

These were all seen, and none breaks a stated rule. The first two matter because silting can't be
undone.

1. **A past day's map can be silted blind.** In night 25, switch to silting, slide the map back to
   day 2, and drag from (12, 58) to (40, 74), where it shows only grass. The map shows nothing, and
   today's plain has mud over two pools. Should the brush work on a past map?
2. **A slip of the hand silts.** With silting on, a double click on the open plain's row in the
   atlas closes it, and silts the ground that was behind the row. A pinch whose first finger slides
   20 pixels before the second lands silts under that finger, which here covered most of a pool.
3. **A second tab discards what the first couldn't save.** Fill the storage in night 25, play on to
   day 30, and open the page in another tab. That one has night 25, and the first stops and drops
   its warning. Even with room again, it only offers the latest save, and doesn't say that five days
   will go.
4. **An older page calls today's saves damaged,** even of a plain that was never silted, and a
   damaged save can only be deleted. So after a rollback, a viewer may delete sound plains.
5. **A pool that's still in use can leave the tally.** At noon on day 25 of the unsown first plain,
   silt the cell (67, 15). At dusk the count of new pools is 8 and not 9, though 18 of that pool's
   41 m² still cover a grown hippo, and six hippos are resting there.
6. **The last few seconds' work is lost on a reload.** Silt a paused plain, and reload a second
   later. The browser doesn't ask, and the mud is gone.

## 2027-01-08, of commit 0a1f834

A second look at the same code, where the first didn't go. Three bugs, and four things for the owner
to decide. The first review's findings weren't tried again.

### What was tried

- **The simulation alone, built natively.** 120 random plains for ten years each: unsown, sown at
  random each morning, or sown at one spot each morning. The first plain for 200 years, sown and
  unsown, and for 20 with a corner, an edge or all of it sown daily. Every herd reached 40, none
  became a lake, and every wetland that was saved read back. Grown hippos fasted on at most 0.05% of
  their nights unsown, and 0.5% when sown at random. Also 276 single siltings of occupied pools.
- **The built page, in Chromium on a software GPU,** with touch emulated. These did no harm: a
  save's file or the catalog's cut short or removed on disk, the browser killed six times just after
  a pause, a crash of the GPU's process, a private window, the server gone, Back to a cached page
  whose plain had since moved on, a double tap on Delete, and shortcut keys typed into a name.
  Memory didn't grow in 20,000 frames, and old saves didn't pile up on disk.
- A slow download, a frozen tab, small and sideways phones, and a past map after silting at night,
  which are below.

### The bugs

**1. While one download hangs, nothing is saved, and the page doesn't say so.** This is rare.

- **Input.** Keep the first plain paused on day 25, and empty the browser's cache. Open the page
  from a server that leaves the request for `assets/worker-jobs-….js` unanswered for 40 seconds, as
  a bad connection might. Run at 16× to day 35, pause, press New floodplain, and close the tab
  without its prompt (here by DevTools' `Target.closeTarget`).
- **The right answer.** The plain is saved, or the page says that it isn't. README.md says that it
  saves itself every 5 seconds and on pausing, and that the page says so if it can't. It does save
  when the server is gone altogether.
- **What it did.** It played on with no warning, New floodplain did nothing, and the next visit
  opened on day 25. In another such run, the atlas stayed at "Reading…", and the browser did ask
  before a reload. If the tab is left open until the request fails, the plain is saved, and the
  earlier press of New floodplain then takes effect.

**2. After a pool is silted, its hippos rest in a heap on the bank.**

- **Input.** At noon on day 25 of the unsown first plain, silt the cell (62, 16), which is drawn at
  about (61, 16). Zoom in, put that spot in the middle, press X and S, and go on for 5 seconds.
- **The right answer.** They walk to water that covers them. SPEC.md has a hippo rest only in such
  water, and README.md says that one whose pool is silted "gets up and walks to other water".
- **What it did.** All six rest at the one square meter that's still deep, though a grown one is 3 m
  long. They're drawn on top of each other, partly on the grass, and tinted as if under water. In
  the simulation, six were resting like that the next day too. Of the 276 siltings, each within 4 m
  of the middle of a pool that had three hippos or more, 42 left three or more resting together with
  3 m² of deep water or less. The proved rule holds, since it goes by the depth of one cell, and
  README.md's "however crowded" allows a squeeze, but the viewer sees hippos asleep on land.

**3. On a small phone, the card hides the hippo that's being followed.**

- **Input.** In a 667 by 375 window, which is a phone on its side, pause in night 25 while the
  hippos are out, and press Follow a hippo.
- **The right answer.** The hippo and the dots of its way home can be seen, as README.md describes.
- **What it did.** The picture centers the hippo behind the card, where it's a faint shadow. The
  card, the almanac and the toolbar cover nearly all of the window, and folding the almanac doesn't
  move the card. It covers the middle at 640 by 360 and 375 by 553 too, but not at 800 by 390 or 360
  by 640.

### For the owner to decide

These were all seen.

1. **A pool that's silted at night comes back on the next day's map.** Silt the pool at (58, 80) in
   night 25. On day 26, today's map has dry land there. On day 27, slide back to day 26, and the
   pool is there, whole. Should a day's past map be taken after its mud has settled?
2. **A tab that's frozen in the middle of a save holds up the others.** The freeze was forced here,
   by DevTools. A second tab took 30 seconds to open, and then began a new plain on day 1, in place
   of the saved one. Half a minute later it said that the storage was full or refused. Nothing was
   lost, and the new plain joined the atlas once the first tab woke.
3. **Delete can blame a tab that has left.** Leave a plain's tab for another site, and delete that
   plain from a second tab. It's refused with "It's open in another tab", and a second try works.
4. **Two gaps that README.md names can last a while.** It says that a lured hippo "may go without
   that night", but with one spot sown each morning, a grown one ate nothing for seven nights
   running (seed 19399868). And with random sowing, a calf spent its last 27 days as a calf 50 m or
   more from its mother (seed 328633995).
