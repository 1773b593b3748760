import icons { Icon }
import widgets/tooltips
import ./caption { Caption }
import ./commands
import ./controls
import ./help { Help }
import ./menu_board { MenuBoard }
import ./rail { Rail }
import ./receipt { Figures, Receipt }
import ./replay
import ./replay_panel { ReplayPanel }
import ./screen
import ./sound
import ./speaker { Speaker, WebAudio }
import ./stage { Stage, picture_shape }

with Speaker = WebAudio {}

// What's proved of `announce` holds for every note that the page rings.
claim never uses Speaker except [sound.announce]

view Page() {
  <main
    class="dark"
    style.--picture-shape="{picture_shape}"
    on.keydown={commands.press(event)}
    on.keyup={controls.release_key(event)}
  >
    <Masthead/>
    <section class="room">
      <Rail shown={replay.shown}/>
      <Stage/>
    </section>
    <Caption/>
    <aside>
      <Receipt/>
      if replay.is_open { <ReplayPanel/> } else { <MenuBoard/> }
    </aside>
    if commands.shows_help { <Help on.close={commands.close_help()}/> }
    <tooltips.Tooltips/>
  </main>
}

view Masthead() {
  live sound_label = if sound.is_on { "Mute" } else { "Unmute" }

  <header>
    <h1><small>"Unwinding the "</small>"Lunch Line"</h1>
    if screen.is_small { <Figures/> }
    <button
      class="ghost icon"
      aria-label={@sound_label}
      data-tip={@sound_label}
      on.click={sound.toggle()}
    >
      <Icon name={if sound.is_on { icons.volume_2 } else { icons.volume_x }}/>
    </button>
    <button
      class="ghost icon"
      aria-label="How to play"
      data-tip="How to play"
      data-tip-keys="?"
      on.click={commands.open_help()}
    >
      <Icon name={icons.circle_question_mark}/>
    </button>
  </header>
}
