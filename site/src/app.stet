import icons { Icon }
import ./controls
import ./menu_board { MenuBoard }
import ./play
import ./rail { Rail }
import ./receipt { Receipt }
import ./replay
import ./replay_panel { ReplayPanel }
import ./stage { Stage }
import ./wording { advice, commentary }

fn press(event: KeyEvent) {
  if play.can_steer and controls.hold_key(event) { play.resume() }
}

view Page() {
  <main class="dark" on.keydown={press(event)} on.keyup={controls.release_key(event)}>
    <header><h1><small>"Unwinding the "</small>"Lunch Line"</h1></header>
    <section class="room">
      <Rail shown={replay.shown}/>
      <Stage/>
      <Caption/>
    </section>
    <aside>
      <Receipt/>
      if replay.is_open { <ReplayPanel/> } else { <MenuBoard/> }
    </aside>
  </main>
}

view Caption() {
  <div class="caption">
    <p role="status">
      {if replay.is_open { commentary(replay.shown) } else { advice(play.current) }}
    </p>
    if play.current.phase.is_won() {
      if not replay.is_open {
        <button class="primary" autofocus on.click={replay.play_from(0)}>
          <Icon name={icons.clapperboard}/>"Watch the replay"
        </button>
      }
      <button on.click={play.start_next()}>"Next lunch"<Icon name={icons.arrow_right}/></button>
    }
  </div>
}
