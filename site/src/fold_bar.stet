// A banquet's folds, the button that makes one, and the one that skips the shuffle afterwards.
import icons { Icon }
import ./controls
import ./play
import ./replay
import ./screen

// A browser sends no click for a second finger, while the first one is holding the floor.
fn fold_if_steering() {
  if controls.grip is not none { play.fold() }
}

fn serve_if_steering() {
  if controls.grip is not none { play.serve_now() }
}

pub view FoldBar() {
  // A phone has room for one button in this row, and with no folds left the other is of no use.
  live makes_way = screen.is_small and play.can_serve_now and play.current.folds_left == 0

  <div class="fold-bar">
    <span class="folds-left">"{replay.shown.folds_left.with_noun("fold", "folds")} left"</span>

    // These are two buttons, since a browser may send no keys through a focused one that's
    // disabled.
    if play.table_to_fold is some(table) {
      <button class="primary" on.click={play.fold()} on.pointerdown={fold_if_steering()}>
        <Icon name={icons.fold_horizontal}/>"Fold {table.cloth.title}"
      </button>
    } else if play.can_steer and not @makes_way {
      <button disabled><Icon name={icons.fold_horizontal}/>"Fold a table"</button>
    }
    if play.can_serve_now {
      // This may have just taken Fold's place, and a player who's in a hurry taps it at once.
      // But while steering, a press acts as it goes down, and its click may be left over from Fold.
      <button
        class="primary"
        data-allow-double-press={if controls.grip is none { "" } else { none }}
        on.click={play.serve_now()}
        on.pointerdown={serve_if_steering()}
      >
        <Icon name={icons.fast_forward}/>"Serve now"
      </button>
    }
  </div>
}
