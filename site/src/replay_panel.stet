// The replay's controls, and its list of the moments when a winding came undone.
import icons { Icon }
import ./commands
import ./losses { losses_of }
import ./play
import ./rail { Tag }
import ./replay
import ./screen
import ./wording { clock_text }

// A drag that began before the help opened goes on behind it.
fn scrub_to(clock: Int) {
  if not commands.shows_help { replay.seek(clock) }
}

pub view ReplayPanel() {
  live losses = losses_of(play.current)

  <section class="replay" class.compact={screen.is_small} aria-label="Replay">
    <header>
      <h2>"How it came undone"</h2>
      <button class="ghost icon" aria-label="Close the replay" on.click={replay.close()}>
        <Icon name={icons.x}/>
      </button>
    </header>
    <div class="transport">
      <button
        class="primary icon"
        autofocus
        aria-label={if replay.is_playing { "Pause the replay" } else { "Play the replay" }}
        on.click={replay.toggle()}
      >
        <Icon name={if replay.is_playing { icons.pause } else { icons.play }}/>
      </button>
      <input
        type="range"
        aria-label="Replay time"
        aria-valuetext={clock_text(replay.clock)}
        min="0"
        max={play.recording.length()}
        value={replay.clock}
        on.input={scrub_to(value)}
      />
    </div>
    <ol>
      for i, loss in @losses key i {
        <li class.done={loss.clock <= replay.clock} class.folded-away={loss.is_folded_away}>
          <button class="plain" on.click={replay.play_from_just_before(loss.clock)}>
            <Tag winding={loss.winding}/>
            <small>{clock_text(loss.clock)}</small>
            if loss.is_folded_away { <em>"folded away"</em> }
          </button>
        </li>
      }
    </ol>
  </section>
}
