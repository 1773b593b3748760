// The slip of paper that says which lunch this is, and how it's going.
import icons { Icon }
import ./play
import ./wording { clock_text }

pub view Receipt() {
  <section class="receipt light">
    <h2>{play.lunch.title}</h2>
    <p class="note">{play.lunch.note}</p>
    <dl>
      <div><dt>"Windings"</dt><dd>"{play.current.line.windings.list.size}"</dd></div>
      <div><dt>"Time"</dt><dd>{clock_text(play.current.clock)}</dd></div>
      <div><dt>"Bumps"</dt><dd>"{play.current.bumps}"</dd></div>
    </dl>
    <div class="buttons">
      <button disabled={play.current.phase != :unwinding} on.click={play.toggle_pause()}>
        if play.is_paused {
          <Icon name={icons.play}/>"Resume"
        } else {
          <Icon name={icons.pause}/>"Pause"
        }
      </button>
      <button on.click={play.start_over()}><Icon name={icons.undo_2}/>"Start over"</button>
    </div>
  </section>
}
