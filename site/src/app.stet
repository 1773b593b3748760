import icons { Icon }
import widgets/tooltips
import ./commands
import ./controls
import ./fold_bar { FoldBar }
import ./help { Help }
import ./menu_board { MenuBoard }
import ./play
import ./rail { Rail }
import ./receipt { Figures, Receipt }
import ./replay
import ./replay_panel { ReplayPanel }
import ./screen
import ./sound
import ./speaker { Speaker, WebAudio }
import ./stage { Stage }
import ./wording { advice, commentary }

with Speaker = WebAudio {}

// What's proved of `announce` holds for every note that the page rings.
claim never uses Speaker except [sound.announce]

view Page() {
  <main class="dark" on.keydown={commands.press(event)} on.keyup={controls.release_key(event)}>
    <Masthead/>
    <section class="room">
      <Rail shown={replay.shown}/>
      <Stage/>
    </section>
    <Caption/>
    <aside>
      <Receipt/>
      if replay.is_open { <ReplayPanel/> } else { <MenuBoard/> }
    </aside>
    if commands.shows_help { <Help on.close={commands.close_help()}/> }
    <tooltips.Tooltips/>
  </main>
}

view Masthead() {
  live sound_label = if sound.is_on { "Mute" } else { "Unmute" }

  <header>
    <h1><small>"Unwinding the "</small>"Lunch Line"</h1>
    if screen.is_small { <Figures/> }
    <button
      class="ghost icon"
      aria-label={@sound_label}
      data-tip={@sound_label}
      on.click={sound.toggle()}
    >
      <Icon name={if sound.is_on { icons.volume_2 } else { icons.volume_x }}/>
    </button>
    <button
      class="ghost icon"
      aria-label="How to play"
      data-tip="How to play"
      data-tip-keys="?"
      on.click={commands.open_help()}
    >
      <Icon name={icons.circle_question_mark}/>
    </button>
  </header>
}

fn watch_replay() {
  replay.play_from(0)

  // Its play button takes the focus. In a low window that would scroll the room away, and could
  // bring Start over under the player's finger.
  Window.scroll("html", 0, 0)
}

view Caption() {
  <div class="caption">
    if play.lunch.folds > 0 { <FoldBar/> }
    <p role="status">
      {if replay.is_open { commentary(replay.shown) } else { advice(play.current) }}
    </p>
    if play.current.phase.is_won() {
      if not replay.is_open {
        <button class="primary" autofocus on.click={watch_replay()}>
          <Icon name={icons.clapperboard}/>"Watch the replay"
        </button>
      }
      <button class="next" on.click={play.start_next()}>
        "Next lunch"<Icon name={icons.arrow_right}/>
      </button>
    }
  </div>
}
