// A banquet's folds, and the button that makes one.
import icons { Icon }
import ./play
import ./replay

pub view FoldBar() {
  <div class="fold-bar">
    <span class="folds-left">"{replay.shown.folds_left.with_noun("fold", "folds")} left"</span>

    // These are two buttons, since a browser may send no keys through a focused one that's
    // disabled.
    if play.table_to_fold is some(table) {
      <button class="primary" on.click={play.fold()}>
        <Icon name={icons.fold_horizontal}/>"Fold {table.cloth.title}"
      </button>
    } else if play.can_steer {
      <button disabled><Icon name={icons.fold_horizontal}/>"Fold a table"</button>
    }
  </div>
}
