// What the page says about a game.
import ./game { Fold, Game, ticks_per_second }
import ./windings { Winding }

// Tenths are rounded down, as a stopwatch does.
pub fn clock_text(ticks: Int) -> Text {
  tenths = ticks * 10 / ticks_per_second
  "{tenths / 600}:{(tenths / 10 % 60).zero_pad(2)}.{tenths % 10}"
}

expect clock_text(0) == "0:00.0" and clock_text(3599) == "0:59.9" and clock_text(3906) == "1:05.1"

pub fn winding_text(winding: Winding) -> Text { "{winding.turn.name} round {winding.cloth.title}" }

fn fold_text(fold: Fold) -> Text {
  "{fold.table.cloth.title} is folded away, and {fold.removal.count().with_noun("winding", "windings")} went."
}

pub fn advice(game: Game) -> Text {
  match game.phase {
    :waiting if game.folds_left > 0 =>
      "Push the red cart up to a table, and you can fold it away with its windings."
    :waiting => "Hold the arrow keys, or press and hold on the floor, to push the red cart."
    :unwinding => next_move(game)
    :serving => "The line runs straight. Dumplings for everyone!"
    :served => "All {game.queue.served} customers were served, in the order that they came."
    :closed => "Ten minutes have gone, and so has lunchtime. Start over for a fresh batch."
  }
}

fn next_move(game: Game) -> Text {
  if game.fresh_fold() is some((fold, _)) { return fold_text(fold) }
  if game.line.is_free() { return "Nothing's in the way. The line is pulling straight…" }
  last = game.line.windings.list.last()
    else return "No windings left! Move to where the door can see the cart."

  warning = if game.is_stretched() { "The line can't stretch any further. " } else { "" }
  "{warning}Go {last.turn.opposite().name} round {last.cloth.title}, across its stripe and no other."
}

pub fn commentary(game: Game) -> Text {
  if game.phase.is_won() { return "And the line runs straight." }
  left = game.line.windings.list.size.with_noun("winding", "windings")
  if game.folds.last() is some(fold) and game.undoings.all(undoing => undoing.clock <= fold.clock) {
    return "{fold_text(fold)} {left} to go."
  }

  latest = game.undoings.last() else return "The line has {left}."
  "The winding {winding_text(latest.winding)} met its opposite. {left} to go."
}
