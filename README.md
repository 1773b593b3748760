# Unwinding the Lunch Line

This is a game in a web page. A line of hungry people runs from a restaurant's door to your dumpling
cart, and it's wound round the tables. You drive the loops that straighten it, while a tea cart and its
own line open and close the aisles. Then everyone eats, and a replay shows each winding coming undone.

## Win your first lunch

You need Stet, and Node 22.15 or later. Run this in the project's folder:

    stet run --watch

Open http://127.0.0.1:8080 in a desktop window. The first lunch is Figure Eight. Your cart is the red
one near the door, and the list above the room has its two windings, Jade and Chili. Press and hold the
mouse on the floor, and the cart rolls toward it.

1. Lead the cart down between the tables, left below Chili, and up Chili's left side. It crosses the
   red stripe, and Chili leaves the list.
2. Lead it right above Chili, and down between the tables again. If the tea line is in the way, wait
   for it to pass.
3. Lead it right below Jade, and up Jade's right side. It crosses the green stripe, and Jade leaves
   the list. Once the door can see the cart, the line pulls straight, and you've won.

Then choose "Watch the replay" or "Next lunch".

## How to play

### The controls

| To do this | Use this |
|-|-|
| Push the cart | Hold the arrow keys or W, A, S and D, or press and hold on the floor. |
| Pause or carry on | Press P. |
| Start over | Press R or Backspace. |
| Fold a table, in a banquet | Press F, or the Fold button. |
| Serve now, after a fold | Press N, or the "Serve now" button. |
| Read the help | Press ?. |

The cart is heavy, and its casters have to swivel before they roll.

W, A, S and D go by their places on the keyboard, and steering comes first. So on a Colemak keyboard,
where R is in S's place, R steers and it takes Backspace to start over. Where F steers, use the button.

### Windings

A winding is one turn of the line round a table, and the list above the room has them in order, from
the door to the cart. A stripe runs from each table to the wall. Crossing one adds a winding to the
list, or cancels the last one if that's its opposite. Arrows mark the stripe to cross next, and point
the way to cross it. A yellow glow leads back along the line from the cart.

The line holds the cart back once it has grown by 20 meters. When it's too short for its customers,
the last of them wait in the street.

The tea cart never stops or leaves its route. Your customers slip through its line, but your cart
bounces off it.

### Winning

Serving starts by itself when the line runs straight. Once no windings are left, the door can see the
cart and the cart is still, that takes ten seconds at most. A line that has stopped just short of
straight is pulled straight when the cart has been still for half a second. A lunch that isn't won
closes after ten minutes.

There are three stars: for finishing, for beating the lunch's par time, and for not bumping anything.

### The menu

The menu has six regular lunches and the random Chef's Surprise, and then three banquets and the random
Banquet Surprise. The regular lunches and the three banquets keep your best time and their stars, which
may come from different tries. A surprise shows its stars on the receipt, and none on the menu. Chef's
Surprise stores a score that's never shown, and Banquet Surprise stores none.

"Next lunch" leads through the regular lunches and the three banquets to Banquet Surprise. After either
surprise, it starts another of the same kind.

### Pausing

The help pauses a lunch or a replay, and so does leaving the window or the page. Either stays paused
afterwards, and a replay carries on from where it was with P or its play button. A replay never moves
while the help is open.

Leaving lets go of every key and finger. After any pause or a fresh start, a key that was already down
has to be pressed again.

## Banquets

Only in a banquet may you fold a table away. These pars can be beaten with the best folds, but not by
only following the glow.

| Banquet | Folds | Par, in seconds |
|-|-|-|
| Nested Baskets | 1 | 12 |
| Lotus Wrap | 1 | 20 |
| Wedding Feast | 2 | 20 |

Banquet Surprise has four or five tables, seven to ten windings and one fold. One table's fold leaves
at least two windings fewer than any other's, and under half of them. Nothing says which that is. No
table has over three windings, and the par is 14 seconds, plus 4 for each winding that the best fold
leaves.

### Folding

A table is in reach when the cart's center is within 1.5 meters of its own. If you have a fold left,
the table is then ringed, and you can fold it. That takes no time on the clock.

The table and its stripe go, and leave a faint mark that the cart and the line can cross. Diners sit
only at standing tables, and starting over stands them all up.

Every winding round that table leaves the list. Opposites that are now neighbors then cancel, the pair
nearest the door first. A table with no windings can be folded too, and that uses up the fold. The line
then shuffles tight from where it lay, and serving waits until it's straight.

### Serving now

Once a table has been folded and no windings are left, "Serve now" skips that shuffle, even if you have
another fold. All the slack is taken in at once, and serving starts. The lunch's time is what the clock
showed, and counts for stars and best times like any other.

The door has to be able to see the cart. With the cart behind a table, the list can be empty while a
straight line would go through that table. The button is there only when a press would work, so it
waits until the cart has moved out.

### Pressing Fold and "Serve now"

Neither works before the first push, while paused, behind the help, in a replay, after a win or after
closing. A press that doesn't work, for any reason, is forgotten and uses nothing up. A second finger
can press either button while the first one steers.

On a small screen "Serve now" takes the Fold button's place, if no folds are left. It can be pressed at
once, so a double tap on Fold may serve. A single tap only folds, however long it's held.

## The replay

The replay runs at 2.5 times the game's speed, and at 0.6 times within 0.6 seconds of an undoing or a
fold. A table folds when it did in play, and the replay of a lunch that was served now ends at the
press.

Its list has every winding that a fold took off, with the fold's time. First come the table's own, as
folded away, and then both of each pair, in the order that they canceled.

## What you see and hear

### The room and the list

- The line has an outline, and grows paler from the cart to the door. Where it crosses itself, the
  strand nearer the cart is on top. Customers stand on top of all the strands, in the same order.
- "Undone!" shows for a second after an undoing, on a plate of its own, above all else in the room.
- For 2.4 seconds after a fold, the list shows the windings that went, struck out and shrinking in the
  order that they went. The caption and a plate above the cart say how many there were.
- The list shows every table's name when they all fit, counting a pair that's canceling. Otherwise it
  shortens them to initials, from the door's end, and no more of them than it has to. In a window
  that's at least 390 pixels wide, ten windings can all be read.
- There's no sound until a key has been pressed, or a click or touch has been made, since browsers
  don't allow it. A touch counts only when the finger lifts.

### Window sizes

- On a small screen the time and the bumps move up beside the title. An upright phone shows the room
  turned, with the door on the left. On a phone that's on its side, everything else stands beside the
  room.
- The smallest windows that work are 568x320, and 320x553 upright. From those up, the whole room, the
  list, the time and whichever of Fold and "Serve now" can be pressed are in view together. The room
  shrinks to make that so, and the caption may take a scroll.
- At 390x800 and 844x390 the bumps and the caption are in view with them, in a lunch and in its replay.
- At 1366x768 the whole menu is in view, whichever lunch is being played.
- Opening the replay leaves the room in view. In a low window, its controls may take a scroll.
- In any window "Next lunch" has the right end of the caption, where no other button ever goes. So it
  never appears on any part of where Fold, "Serve now" or "Watch the replay" has just stood.

## Limits

- The page is HTML and SVG, written in Stet. Stet's pages are experimental, and this one has been tried
  only in Chromium, with an emulated touch screen.
- A second finger on the floor takes over the steering, and the first doesn't get it back.
- A second finger can't press Pause while the first one steers.
- F, N and P are reported not to work on a Russian layout, though the buttons do.
- The replay of a lunch that was served just after a fold ends with the fold's notice and struck-out
  windings still showing.
- On a short upright phone, a late tap on "Serve now" can open the replay.
- At 320 pixels wide, ten windings overlap. A longer list may overlap at the door's end in a wider
  window too.
- Since the tea cart never stops, it may pass through your cart. That happens after a win, where
  nudging your cart aside would bend the line, and after closing time.

## What's proved, and what's only tested

A proved rule holds for every input, while a tested one has only been tried on examples. These commands
check each kind. The tests need Chromium, and take about five minutes. Without `--scripts`, those that
read screenshots can't run.

    stet prove
    stet test --scripts

Apart from the one on sound, the proofs are about the game's rules, and not the page round them. It's
only tested that keys, clicks and taps reach the game, that pausing, the help and a replay hold them
back, and that the page draws what the game says. The game moves in steps called ticks, and it's only
tested that the page plays sixty a second. Nothing proves that the page can't panic or hang.

**Only neighboring opposite windings round the same table cancel** (windings.stet, stripes.stet,
game.stet).
- Proved: a new winding cancels the last one if that's its opposite, and otherwise joins the end of
  the list. The others stay as they are, and no pair that could cancel is left. Apart from a fold, the
  list changes only when the cart crosses a stripe, by passing behind a table as seen from the door.
- Checked as a lunch starts: its tables are listed in order, and each has its own cloth.
- Only tested: that each lunch starts with the windings that it's meant to have.

**A fold takes off just its table's windings, and the opposites that this makes neighbors**
(windings.stet, stripes.stet, line.stet, game.stet).
- Proved: every winding round that table goes. Any others go as opposite pairs with nothing left
  between them. The rest keep their order, and no pair that could cancel is left.
- Proved: a fold works just when the lunch is under way, a fold is left, and the cart is within 1.5
  meters of a table. It takes one table in reach and one fold, and doesn't move the line, the carts or
  the customers. At any other time it changes nothing.
- Only tested: that the pair nearest the door cancels first, and which lunches have folds.

**Tightening never pulls the line through a table** (floor.stet, stripes.stet, line.stet,
tightening.stet, game.stet).
- Proved: the line always runs from the door to the cart, and all of it is clear of every standing
  table. It can't hop over one either, since tightening never changes the windings, and the list is
  always what you'd get by walking the line afresh round the standing tables.
- Only tested: that the line does get tight. So is its pace when it's left to shuffle after a fold:
  it moves under 40 cm in a tick, and even 170 meters of it are straight within ten seconds.

**Customers keep their places** (queue.stet, game.stet).
- Proved: each customer is further back along the line than the one with the ticket before. They're
  served in that order, one every tenth of a second, and nobody is lost or left waiting.
- Only tested: where on the floor or in the street that puts them.

**Serving begins once the line runs straight** (line.stet, game.stet).
- Proved: after the first push, serving starts on the very tick when the line has no corners left
  between the door and the cart. Nobody is served before then, such a line has no windings, and a win
  is never taken back. A lunch that isn't won closes at ten minutes, and no sooner.
- Proved: nobody is served while the door can't see the cart. Once it can, no windings are left and
  the cart stays on the same millimeter, serving starts within ten seconds, unless the lunch closes.
- Only tested: that it usually takes far less, and that a cart that's let go does come to rest.

**Serving now skips only the wait** (line.stet, game.stet).
- Proved: it wins just when the lunch is under way, a table has been folded, no windings are left, and
  a straight line from the door to the cart would clear every standing table. The line is then that
  straight one, and the clock, the bumps, the carts and the customers' order are as they were. At any
  other time it changes nothing.
- Only tested: when the button is there, and that the time is saved.

**A replay shows each winding coming undone** (windings.stet, stripes.stet, game.stet,
recording.stet).
- Proved: the game notes just the windings that the cart undid, each with its time, and the cart had
  just crossed each one's stripe the other way.
- Proved: playing or scrubbing a recording to any moment gives the very game that was played then,
  with its folds. A lunch that was served now ends at the press.
- Only tested: that the page records every tick, fold and press, which that proof relies on. So is
  the list beside the replay, which is made from the game's notes and its folds, and so are the
  replay's speeds and controls.

**A best score is never made worse** (scores.stet).
- Proved: recording a score keeps the better time and the fewer bumps, and changes no other lunch's.
- Only tested: that a win is recorded with its own time and bumps, and is still there after a reload.

**A muted game is silent** (sound.stet, app.stet).
- Proved: no note is rung while the game is muted, or while the browser says that it doesn't allow
  sound. That rests on Stet's experimental model of a page.

These other things are only tested:
- How both carts move and collide, what counts as a bump, and the line's 20 meters.
- That the regular lunches and twenty random ones can be finished by driving, and that each star on the
  menu can be earned.
- That the banquets can be finished with or without folding, that the best folds beat their pars and
  three ways of following the glow don't, and the rules of 200 Banquet Surprises.
- That served customers get to a standing table, and end up clear of the cart and of each other.
- The page's controls, figures, advice and saved stars, and which sound plays when.
- Where the line, the glow, the stripes, the tables, the carts and the people are drawn, and which way
  the arrows, the casters and the windings' icons point.
- From the pixels of screenshots: that the five tables differ in color, that each stripe and each tag
  has its table's, that the arrows, the glow, the ring and a folded table's mark can be seen, that
  nothing covers "Undone!", and which strand is on top at the few crossings where nobody stands.
- What's in view on six phones and at 1366x768, that a banquet's button is in view in sixty windows,
  the room's width and where "Next lunch" stands in nine, and which names the list shortens.
- That leaving the window or the page pauses, and lets go of a key, the mouse or a finger.
- That a replay stands still behind the help, and that the same pushes and folds give the same times
  as they always have, and in the regular lunches the same bumps.

Nothing checks what comes out of the browser's speaker (speaker.stet), or the other colors, the fades
and the decoration.

## The code

It's all in site/src, apart from site/tools/read_screenshots.mjs, which reads pixels for the tests.

| | |
|-|-|
| The line | windings, floor, stripes, line, tightening and queue, with the longer proofs in lemmas/ |
| The rest of the rules | cart, tea, diners, trail, rooms, lunches, game, recording, losses, scores and frames |
| The page's state | play, replay, controls, commands, screen, sound and speaker |
| The views | app, stage, rail, caption, receipt, menu_board, replay_panel, help, wording and drawing/ |

The top of tightening.stet explains the three ways that a line comes straight, and app.css has the five
layouts. A .tests file is named for its module or its subject, apart from the four that hold helpers:
helpers, player, viewports and photos.

The page uses Stet's look, icons, dialog, shortcuts and tooltips. The menu isn't widgets/tabs, whose
arrow keys would change the lunch while you steer. An undoing or a fold isn't announced by
widgets/toasts, since the notice has to slow down and scrub with the replay.
