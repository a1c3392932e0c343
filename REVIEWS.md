# Reviews

## 2027-01-09, at cfb8790 (Keep her at)

**Tried,** in Chromium in real time: the mark by mouse, keys and touch, in ten sizes of window; with
the processor slowed twenty times; behind dialogs; with storage full; twice for one mother; and with
a second tab in front, behind and alongside. Also the tabs' focus ring, a save cut short, a damaged
jar, putting back into a crowd, and four minutes of random play in two windows. In throwaway tests,
marks in 31 drops were reached at 75%, 90% and 99%, in steps of up to 500 seconds, and mothers in
the most extreme care lived 30.8 to 68.8 seconds. No mother was missed while her mark was set, and
no globe was copied.

### Bug

**1. A window that nobody has touched takes the drop over, and both windows stop.** Nothing is lost,
and Resume carries on.

- **Input.** In the first drop, follow Haluna until she's 76% full (about 42 seconds), so that
  Marina has opened unwatched and there's no field note yet. Open the page in a second window, with
  both in sight. The first pauses, as it should, and isn't touched again. In the second, which is
  running, set **Keep her at** to 75%, or press J.
- **Right answer.** Haluna is kept, Junola is followed and earns "An opening", and the second window
  runs on. The ticket says that the drop carries on at the speed that it had. README.md says that
  the tab that tends it is the last in which it was opened, resumed or changed.
- **What it did.** Haluna is kept, but then the window in use pauses, and says "Another tab is
  tending this drop, so it’s paused here." The other is paused too, so nobody is tending it.
- **How often.** It depends on timing: 10 of 12 tries by the mark, and 5 of 12 by J. It didn't
  happen in 12 tries of a J that led to no field note, or in 10 of a mark reached as time passed.

### For the owner to decide

README.md allows each of these, and each was seen.

1. **Putting back two families can lose the first for good, without a notice.** In a drop of 18, I
   put back Marina and then Tamessa, and resumed. Within two seconds Marina's family had swum off,
   and her jar was empty. The nearest clear place in a crowd is often its edge, and those furthest
   from the lamp leave first. Should one who has just been put back be spared for a while?
2. **A mark that's set in a window that's standing by goes away without a word.** With two windows
   in sight and the other running, I set 90% in the paused one. Within five seconds it read Never.
   I resumed there, and Marina opened. No tab took over after the mark was set. Should setting one
   take the drop over, as adding nutrients does?
3. **A save that has lost its last character loses the drop, every jar and the notebook.** The
   notice says only that "Part of what was saved" couldn't be read, and names no jar. The text is
   kept as `drop.unread`, but the page offers no way to get it back.

## 2027-01-09, at 73b6632 (a second look)

**Tried,** in Chromium, what the review above didn't: scrolling each of the panel's tabs by finger
and wheel; tablets, tiny windows and larger text; double taps that land on a dialog's yes; odd
pinches, and drags that end off the picture; the keys after a control is disabled or goes; the
Family tree while swimmers come and go; sorting a full diary; Back to a cached page; a crashed tab;
and storage that's denied. In seven minutes of random play on a quickened clock, through 360
openings and 48,790 globes, no globe in a sampled save was copied, changed parent or changed a fixed
trait. Nothing panicked, and memory stayed level.

### Bug

**1. On a phone, swiping down through the Traits tab scrolls the picture off the screen, and leaves
a blank.** Nothing is lost, but it's the tab that every visit starts on.

- **Input.** Open the page for the first time on a touch screen of 375 by 667. Swipe up on the panel
  to read the granddaughter's card, which takes three swipes, and then swipe once or twice more.
- **Right answer.** The panel stops at its last card, and the picture stays where it is. The other
  four tabs leave the page nothing to scroll. README.md says that the camera keeps the mother in the
  clearing between the controls, and that "the lamp is always marked in sight".
- **What it did.** The whole page slid up by 241 pixels, and stayed there. The trail, the lamp's
  marker and all but a sliver of Marina were off the top, and the bottom third of the screen was
  empty. A swipe down on what's left of the picture only moves the lamp. Swiping down on the panel
  brings the picture back, though it can take several swipes.
- **Where.** At every size of phone that I swiped. The page can slide by 358 pixels at 320 by 568,
  which hides the whole picture and most of the tools. It's 286 at 360 by 640, 192 at 390 by 844 and
  162 at 412 by 915, and held sideways, 213 at 640 by 320 and 125 at 844 by 390. A mouse wheel does
  it too, by 179 pixels in a window of 700 by 800. It didn't happen at 1280 by 560 or 1366 by 650.

### For the owner to decide

Each was seen, and neither SPEC.md nor README.md rules it out.

1. **With larger text, the dimmer can vanish.** With the browser's font size at 20 pixels and not
   16, the slider has no width at 768 by 1024, 820 by 1180 or 800 by 600, and is 2 pixels wide on a
   touch screen of 320 by 568. At 768 by 1024, Hurry and the granddaughter's name are cut off too.
   Without a keyboard there's then no way to dim the lamp. Should larger text be allowed for?
2. **Typing a name that starts with J in the Family tree keeps a mother.** In the first drop, I
   clicked Marina and typed "jun" for her daughter Jununa. Marina went into jar 1. J also keeps the
   one who's followed when the keys are on another's row. Put back returns her, but beside the lamp.
3. **"An opening" can be earned without seeing one.** Its note says "Stay with a mother until her
   daughters outgrow her." I followed Haluna while Marina opened, paused, and chose Oselle in the
   tree. That earned it, with the diary still empty.
