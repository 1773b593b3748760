// The slip of paper that says which lunch this is, and how it's going.
import icons { Icon }
import ./menu_board { Star }
import ./play
import ./replay
import ./scores { Goal, Score }
import ./screen
import ./wording { clock_text }

pub view Receipt() {
  <section class="receipt light">
    <h2>{play.lunch.title}</h2>
    <p class="note">{play.lunch.note}</p>
    if not screen.is_small { <Figures/> }
    <ul>
      for goal in Goal.all { <GoalRow goal={goal}/> }
    </ul>
    <div class="buttons">
      <PauseButton/>
      <button on.click={play.start_over()}><Icon name={icons.undo_2}/>"Start over"</button>
    </div>
  </section>
}

pub view Figures() {
  <dl class="figures" class.slip={screen.is_small}>
    <div><dt>"Windings"</dt><dd>"{replay.shown.line.windings.list.size}"</dd></div>
    <div><dt>"Time"</dt><dd>{clock_text(replay.shown.clock)}</dd></div>
    <div><dt>"Bumps"</dt><dd>"{replay.shown.bumps}"</dd></div>
  </dl>
}

view GoalRow(goal: Goal) {
  live is_met = play.current.phase.is_won() and Score.of(play.current).meets(goal, play.lunch)

  <li class.met={@is_met}>
    <Star is_earned={@is_met}/>
    if @is_met { <span class="sr-only">"Earned: "</span> }
    match goal {
      :served => "Straighten the line"
      :quick => "Take under {play.lunch.par_seconds} seconds"
      :careful => "Don't bump anything"
    }
  </li>
}

view PauseButton() {
  <button disabled={play.current.phase != :unwinding} on.click={play.toggle_pause()}>
    <Icon name={if play.is_paused { icons.play } else { icons.pause }}/>
    if play.is_paused { "Resume" } else { "Pause" }
  </button>
}
