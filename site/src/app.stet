import ./controls
import ./menu_board { MenuBoard }
import ./play
import ./rail { Rail }
import ./receipt { Receipt }
import ./stage { Stage }
import ./wording { advice }

fn press(event: KeyEvent) {
  if play.can_steer and controls.hold_key(event) { play.resume() }
}

view Page() {
  <main class="dark" on.keydown={press(event)} on.keyup={controls.release_key(event)}>
    <header><h1><small>"Unwinding the "</small>"Lunch Line"</h1></header>
    <section class="room">
      <Rail list={play.current.line.windings.list}/>
      <Stage/>
      <p class="advice" role="status">{advice(play.current)}</p>
    </section>
    <aside><Receipt/><MenuBoard/></aside>
  </main>
}
