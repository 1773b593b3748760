# Unwinding the Lunch Line

A line of hungry people runs from the restaurant's door to your dumpling cart, and it's wound round
half the room. Drive the loops that straighten it, while a tea cart and its own line open and close
the aisles. Then everyone eats, and a replay shows each winding coming undone.

It's a page of HTML and SVG, written in Stet. Stet's pages are experimental, and this one has been
tried only in Chromium.

    stet run --watch    # serves it on port 8080, and needs Node 22.15 or later
    stet test
    stet prove

## Playing

- Push the cart with the arrow keys or W, A, S and D, or press and hold on the floor. It's heavy, and
  its casters have to swivel before they roll. P pauses, R starts over, and ? shows the help.
- A stripe runs from each table to the wall. Crossing one adds a winding to the list above the room,
  or cancels the last one if that's its opposite. Arrows mark the stripe to cross next.
- The tea cart never stops. Your customers slip through its line, but your cart bounces off it.
- There are six lunches and a random one. Stars are for finishing, for beating a time and for not
  bumping anything. The six keep your best time and their stars, which may come from different tries.
- The line holds the cart back once it has grown by 20 meters, and a lunch ends after ten minutes.
  When the line is too short for its customers, the last of them wait in the street.

## The rules, and what's proved

**Only neighboring opposite windings round the same table cancel.** It's proved that a new winding
either removes the last one, when that's its opposite, or joins the end of the list. The others stay
as they are, and no pair that could cancel is left (windings.stet).

**Tightening never pulls the line through a table.** It's proved that every part of the line, and not
just its corners, is always clear of every table (floor.stet, line.stet). It can't hop over one
either: tightening leaves both ends and the list of windings unchanged, and that list is always what
you'd get by walking the line afresh from the door (stripes.stet, line.stet, tightening.stet). That
crossing a stripe is what a person would call going round a table is only tested, by hand and by
adding up angles. So is that the line does get tight, and that it ends at the cart.

**Customers keep their places.** It's proved that those who wait are in ticket order by their distance
along the line, that they're served in that order, and that none is lost (queue.stet, game.stet).
Turning those distances into places in the picture is only tested.

**Serving begins once the line runs straight.** It's proved that serving starts on the tick when the
line becomes one straight stretch from the door, that nobody is served unless it's straight, and that
a straight line has no windings (game.stet, line.stet).

It's also proved that recording a score never makes a best time or a count of bumps worse.

The rest is only tested: how both carts move and collide, that the six lunches and twenty random ones
can be finished by driving, that each star on the menu can be earned, that a replay matches its game
at every tick, and the page's controls, figures and saved stars. No test listens to the sounds.

## The code

It's all in site/src.

| | |
|-|-|
| The line | windings, floor, stripes, line, tightening and queue, with the longer proofs in lemmas/ |
| The rest of the rules | cart, tea, diners, trail, rooms, lunches, game, recording, scores and frames |
| The page's state | play, replay, controls, commands, screen and sound |
| The views | app, stage, rail, receipt, menu_board, replay_panel, help, wording and drawing/ |

The page uses Stet's look, icons, dialog, shortcuts and tooltips. The menu isn't widgets/tabs, whose
arrow keys would change the lunch while you steer. An undone winding isn't announced by
widgets/toasts, since the notice has to slow down and scrub with the replay.
