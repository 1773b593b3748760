# Reviews

## 2027-01-09, at faa8417

### Bug

**On a small screen, "Serve now" ignores a tap that comes within half a second of tapping Fold.**

- Input: at 390x800 or 844x390, by touch, choose Nested Baskets, drive to Ginger's left and lift the
  finger. Tap "Fold Ginger". "Serve now" appears in its place. Tap that 0.3 or 0.4 seconds later,
  without moving the thumb. In screen.tests, that's:

      tab = touch_beside_ginger(phones[0])
      tab.finger_up()
      wait(1s)
      tab.tap("Fold Ginger")
      wait(300ms)
      tab.tap("Serve now")

- Right answer: serving starts, and the time is the clock's at the tap, 0:03.8. The ticket and
  README.md both say that the button is there only when a press would work, and that the lunch's time
  is what the clock showed. A player who's after a best time will tap as soon as it shows.
- What it did: nothing, and it gave no sign. The button stayed lit and the clock ran on. With no
  further tap, the lunch was won at 0:07.0.
- A mouse does the same in an 800x700 window. These all work: a tap after half a second, a tap on the
  button's far end, a second finger while the first steers, F then N, and a click at 1366x768.

### For the owner to decide

- **A late tap on "Serve now" can throw the replay away, if a fold is left.** At 390x800, in Wedding
  Feast, fold Ginger and drive out the other six windings. "Serve now" showed for about a tenth of a
  second before the line was straight. "Next lunch" then covers its right 44 pixels, and a tap there
  started Banquet Surprise. They overlap at 844x390 too. With no folds left, they don't.
  "Next lunch" also moves under "Watch the replay" when that's tapped, at both sizes. A double tap is
  harmless, but a second tap 0.6 seconds later started the next lunch.
- **On a Russian layout F, N and P do nothing,** though the help lists them. The buttons work. This
  was tried with made-up key events, and not a real keyboard.
- **A stray second finger on the floor ends the steering.** Once it lifts, the first finger no longer
  steers until it's put down again, and the clock runs on. A test has this as the rule.
- **A list of 13 windings hides some initials at 390 pixels.** Three wrong laps of Chili in Wedding
  Feast make one. README.md allows it, and the colors and the cart's end can still be read.

### Tried, with nothing found

- 2,000 wild drives with random folds, in the six lunches and the banquets. Each was then won, half of
  them by Serve now if it was offered. Each replay ended on the line that was played, and everyone was
  served and got to a table.
- 470 shuffles, after folding random tables from random sides. The line moved at most 35 cm in a
  tick, and a free one was straight within 5.3 seconds.
- Circling a table until closing time, ten ways: the line grew by 20.1 meters at most. Leaning on walls
  and tables in the tea cart's way: the carts overlapped by 13 cm at most. 400 of each Surprise start
  with the windings that they're meant to.
- The proved rules, on the built page in Chromium. In 3,184 frames of Wedding Feast and its replay, the
  drawn line cleared every table, and the list matched windings worked out afresh from that line. The
  tickets stayed in order, and no note was rung while muted.
- Double clicks and taps on the other buttons under the room, Caps Lock, letting go outside the room,
  keys behind the help, scrubbing to both ends, and a slower win over a better saved time. The longest
  caption and the whole menu are in view at the sizes that README.md names.

Only Chromium was tried, with an emulated touch screen.
