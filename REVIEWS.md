# Reviews

Five of the points below have since been fixed: both bugs, "Next lunch" moving under a late tap, coming
Back from another page, and the buttons on a smaller phone. The others stand.

## 2027-01-09, at faa8417

### Bug

**On a small screen, "Serve now" ignores a tap that comes within half a second of tapping Fold.**

- Input: at 390x800 or 844x390, by touch, choose Nested Baskets, drive to Ginger's left and lift the
  finger. Tap "Fold Ginger". "Serve now" appears in its place. Tap that 0.3 or 0.4 seconds later,
  without moving the thumb. In screen.tests, that's:

      tab = touch_beside_ginger(phones[0])
      tab.finger_up()
      wait(1s)
      tab.tap("Fold Ginger")
      wait(300ms)
      tab.tap("Serve now")

- Right answer: serving starts, and the time is the clock's at the tap, 0:03.8. The ticket and
  README.md both say that the button is there only when a press would work, and that the lunch's time
  is what the clock showed. A player who's after a best time will tap as soon as it shows.
- What it did: nothing, and it gave no sign. The button stayed lit and the clock ran on. With no
  further tap, the lunch was won at 0:07.0.
- A mouse does the same in an 800x700 window. These all work: a tap after half a second, a tap on the
  button's far end, a second finger while the first steers, F then N, and a click at 1366x768.

### For the owner to decide

- **A late tap on "Serve now" can throw the replay away, if a fold is left.** At 390x800, in Wedding
  Feast, fold Ginger and drive out the other six windings. "Serve now" showed for about a tenth of a
  second before the line was straight. "Next lunch" then covers its right 44 pixels, and a tap there
  started Banquet Surprise. They overlap at 844x390 too. With no folds left, they don't.
  "Next lunch" also moves under "Watch the replay" when that's tapped, at both sizes. A double tap is
  harmless, but a second tap 0.6 seconds later started the next lunch.
- **On a Russian layout F, N and P do nothing,** though the help lists them. The buttons work. This
  was tried with made-up key events, and not a real keyboard.
- **A stray second finger on the floor ends the steering.** Once it lifts, the first finger no longer
  steers until it's put down again, and the clock runs on. A test has this as the rule.
- **A list of 13 windings hides some initials at 390 pixels.** Three wrong laps of Chili in Wedding
  Feast make one. README.md allows it, and the colors and the cart's end can still be read.

### Tried, with nothing found

- 2,000 wild drives with random folds, in the six lunches and the banquets. Each was then won, half of
  them by Serve now if it was offered. Each replay ended on the line that was played, and everyone was
  served and got to a table.
- 470 shuffles, after folding random tables from random sides. The line moved at most 35 cm in a
  tick, and a free one was straight within 5.3 seconds.
- Circling a table until closing time, ten ways: the line grew by 20.1 meters at most. Leaning on walls
  and tables in the tea cart's way: the carts overlapped by 13 cm at most. 400 of each Surprise start
  with the windings that they're meant to.
- The proved rules, on the built page in Chromium. In 3,184 frames of Wedding Feast and its replay, the
  drawn line cleared every table, and the list matched windings worked out afresh from that line. The
  tickets stayed in order, and no note was rung while muted.
- Double clicks and taps on the other buttons under the room, Caps Lock, letting go outside the room,
  keys behind the help, scrubbing to both ends, and a slower win over a better saved time. The longest
  caption and the whole menu are in view at the sizes that README.md names.

Only Chromium was tried, with an emulated touch screen.

## 2027-01-09, second review, at 1025ae9

The code hasn't changed since the review above, so its bug is still open.

### Bug

**If the cart stops just where the door can first see it, serving may never start.**

- Input: in Figure Eight, undo both windings, and let the cart roll to rest just out from behind Jade.
  In a page test, that's:

      tab = open_muted()
      tab.set_frame_rate(10)
      wait(200ms)
      legs = [("down", 22), ("left", 12), ("up", 14), ("right", 16), ("down", 12), ("right", 15)]
      for (key, tenths) in legs { hold(tab, key, 100ms * tenths) }
      wait(1100ms)
      tab.key_down("up")
      wait(200ms)
      hold(tab, "right", 300ms)
      tab.key_up("up")
      wait(30s)

- Right answer: serving starts at about 0:12, for three stars. From 0:11.5 the list is empty, and the
  caption says "Nothing's in the way. The line is pulling straight…". SPEC.md says that serving begins
  once the line runs straight, and README.md that a line with nothing in its way loses its last corner.
- What it did: the cart stood at (4066, 4459), and the line looked dead straight, but nobody was
  served. The caption stayed as it was, and the clock ran on. In Chromium it was still so at 0:42.7,
  when a push won the lunch, too late for the time's star. Left alone in the simulated browser, the
  lunch closed at 10:00.0 with nothing won.
- It's rare. Of about 165,000 drives that ended with a clear line past Jade, 21 stuck. The tea cart
  happened to free 8 of those, and the other 13 lasted until closing. The line also stuck in Second
  Helping and a Chef's Surprise. It never did after a fold, in 20,000 tries.

### For the owner to decide

- **Going to another page and coming Back doesn't pause the lunch, and a key can stick.** Hold Right in
  Cloverleaf, leave the page, let go, and come Back. The clock runs at once, and the cart drives right
  with no key down. README.md promises a pause on leaving the window. This was seen in headless
  Chromium, and a real window may differ.
- **On a smaller phone, the Fold button is below the window's edge.** At 640x360, 568x320 and 320x568,
  it and "Serve now" take a scroll while the clock runs. The caption is out of view at those sizes, and
  at 360x640 and 390x664 too. README.md promises only 390x800 and 844x390.
- **A second finger can't press Pause while the first one steers,** though it can press Fold and
  "Serve now". At 844x390 the tap did nothing, and the clock ran on.

### Tried, with nothing found

- Saved scores: wins in two tabs at once were both kept, and both tabs showed them. With storage full
  or blocked, the game plays on and says that it couldn't save. With the saved text cut short, the menu
  starts empty, and the next win replaces that text.
- A Long Life Noodle that was won at 9:55.6, on the built page. Its frames got no slower, it took 10 MB,
  and its replay scrubbed in about 20 ms and ended on the same time.
- 750 drives of up to a minute at the tea line, in all four rooms. The cart never got through it.
- 1,500 Chef's Surprises and 400 Banquet Surprises were all won. A simple driver beat the par in all
  but 1 and 19 of them, and missed those 19 by under five seconds.
- 560 random keys and clicks round the help, pausing, serving and the replay. The clock never ran behind
  the help or while paused, and the list always matched its count.
- Seventeen window sizes, none of which scrolled sideways, and the menu at 1366x768 with nine saved
  times. Turning a phone while steering, starting over with the focus on Pause, scrolling the help by
  key, and P and the arrow keys on the replay's slider.

Only Chromium was tried, with an emulated touch screen.
