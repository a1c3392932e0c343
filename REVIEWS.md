# Reviews

## 2027-01-09, at cfb8790 (Keep her at)

**Tried,** in Chromium in real time: the mark by mouse, keys and touch, in ten sizes of window; with
the processor slowed twenty times; behind dialogs; with storage full; twice for one mother; and with
a second tab in front, behind and alongside. Also the tabs' focus ring, a save cut short, a damaged
jar, putting back into a crowd, and four minutes of random play in two windows. In throwaway tests,
marks in 31 drops were reached at 75%, 90% and 99%, in steps of up to 500 seconds, and mothers in
the most extreme care lived 30.8 to 68.8 seconds. No mother was missed while her mark was set, and
no globe was copied.

### Bug

**1. A window that nobody has touched takes the drop over, and both windows stop.** Nothing is lost,
and Resume carries on.

- **Input.** In the first drop, follow Haluna until she's 76% full (about 42 seconds), so that
  Marina has opened unwatched and there's no field note yet. Open the page in a second window, with
  both in sight. The first pauses, as it should, and isn't touched again. In the second, which is
  running, set **Keep her at** to 75%, or press J.
- **Right answer.** Haluna is kept, Junola is followed and earns "An opening", and the second window
  runs on. The ticket says that the drop carries on at the speed that it had. README.md says that
  the tab that tends it is the last in which it was opened, resumed or changed.
- **What it did.** Haluna is kept, but then the window in use pauses, and says "Another tab is
  tending this drop, so it’s paused here." The other is paused too, so nobody is tending it.
- **How often.** It depends on timing: 10 of 12 tries by the mark, and 5 of 12 by J. It didn't
  happen in 12 tries of a J that led to no field note, or in 10 of a mark reached as time passed.

### For the owner to decide

README.md allows each of these, and each was seen.

1. **Putting back two families can lose the first for good, without a notice.** In a drop of 18, I
   put back Marina and then Tamessa, and resumed. Within two seconds Marina's family had swum off,
   and her jar was empty. The nearest clear place in a crowd is often its edge, and those furthest
   from the lamp leave first. Should one who has just been put back be spared for a while?
2. **A mark that's set in a window that's standing by goes away without a word.** With two windows
   in sight and the other running, I set 90% in the paused one. Within five seconds it read Never.
   I resumed there, and Marina opened. No tab took over after the mark was set. Should setting one
   take the drop over, as adding nutrients does?
3. **A save that has lost its last character loses the drop, every jar and the notebook.** The
   notice says only that "Part of what was saved" couldn't be read, and names no jar. The text is
   kept as `drop.unread`, but the page offers no way to get it back.
