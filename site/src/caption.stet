// What goes with the picture: the advice or the commentary, a banquet's buttons, and a win's.
import icons { Icon }
import ./controls
import ./play
import ./replay
import ./screen
import ./wording { advice, commentary }

pub view Caption() {
  live is_banquet = play.lunch.kind.is_banquet
  live is_won = play.current.phase.is_won()
  live offers_replay = @is_won and not replay.is_open

  <div class="caption-frame">
    <div
      class="caption"
      class.compact={screen.is_small}
      class.banquet={@is_banquet}
      class.offers-replay={@offers_replay}
      class.in-replay={replay.is_open}
    >
      if @is_banquet { <BanquetBar/> }
      <p class="words" role="status">
        {if replay.is_open { commentary(replay.shown) } else { advice(play.current) }}
      </p>
      if @offers_replay {
        <button class="primary watch" autofocus on.click={watch_replay()}>
          <Icon name={icons.clapperboard}/>"Watch the replay"
        </button>
      }
      if @is_won {
        <button class="next" on.click={play.start_next()}>
          "Next lunch"<Icon name={icons.arrow_right}/>
        </button>
      }
    </div>
  </div>
}

fn watch_replay() {
  replay.play_from(0)

  // Its play button takes the focus. In a low window that would scroll the room away, and could
  // bring Start over under the player's finger.
  Window.scroll("html", 0, 0)
}

// The count of folds, the button that makes one, and the one that skips the shuffle afterwards.
view BanquetBar() {
  // A phone has room for one button in this row, and with no folds left Fold is of no use.
  live makes_way = screen.is_small and play.can_serve_now and play.current.folds_left == 0
  live shows_fold = play.can_steer and not @makes_way

  <div
    class="banquet-bar"
    class.has-buttons={@shows_fold or play.can_serve_now}
    class.has-both-buttons={@shows_fold and play.can_serve_now}
  >
    <span class="folds-left">"{replay.shown.folds_left.with_noun("fold", "folds")} left"</span>

    // These are two buttons, since a browser may send no keys through a focused one that's
    // disabled.
    if play.table_to_fold is some(table) {
      <SecondFingerButton on.press={play.fold()}>
        <Icon name={icons.fold_horizontal}/>"Fold {table.cloth.title}"
      </SecondFingerButton>
    } else if @shows_fold {
      <button disabled><Icon name={icons.fold_horizontal}/>"Fold a table"</button>
    }
    if play.can_serve_now {
      // This may have just taken Fold's place, and a player who's in a hurry taps it at once.
      // But while steering, a press acts as it goes down, and its click may be left over from Fold.
      <SecondFingerButton
        data-allow-double-press={if controls.grip is none { "" } else { none }}
        on.press={play.serve_now()}
      >
        <Icon name={icons.fast_forward}/>"Serve now"
      </SecondFingerButton>
    }
  </div>
}

// A browser sends no click for a second finger while the first one is holding the floor. So then
// this button is pressed as the finger goes down.
view SecondFingerButton(children: view(), on.press, ...button) {
  <button
    class="primary"
    on.click={on.press()}
    on.pointerdown={if controls.grip is not none { on.press() }}
    ...
  >
    children()
  </button>
}
