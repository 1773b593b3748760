// Every winding that has left the line, as the replay lists them.
import ./game { Fold, Game }
import ./windings { Winding }

pub data Loss { winding: Winding, clock: Int, is_folded_away: Bool = false }

// A fold comes after its own tick's undoings, and the sort keeps that order.
pub fn losses_of(game: Game) -> List<Loss> {
  undone = game.undoings.map(undoing => Loss { winding: undoing.winding, clock: undoing.clock })
  (undone + game.folds.flat_map(losses_by)).sorted_by(loss => loss.clock)
}

// First come the table's own windings, and then both of each pair, in the order that they canceled.
fn losses_by(fold: Fold) -> List<Loss> {
  (before, clock) = (fold.removal.before, fold.clock)
  var losses =
    fold.removal.folded.map(at => Loss { winding: before[at], clock, is_folded_away: true })
  for (first, second) in fold.removal.pairs {
    losses.extend([Loss { winding: before[first], clock }, Loss { winding: before[second], clock }])
  }

  losses
}
