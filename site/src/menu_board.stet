// The lunches to choose from, with the stars that each has earned.
import icons { Icon }
import ./lunches { Lunch, menu, surprise_title }
import ./play
import ./wording { clock_text }

pub view MenuBoard() {
  <nav aria-label="Menu">
    <h2>"Menu"</h2>
    for lunch in menu key lunch.title { <Dish lunch={lunch}/> }
    <button
      class="plain"
      aria-current={play.lunch.title == surprise_title}
      on.click={play.start_surprise()}
    >
      <span class="title">{surprise_title}</span>
      <Icon name={icons.dices}/>
    </button>
  </nav>
}

view Dish(lunch: Lunch) {
  live stars = play.saved.value.stars(lunch)

  <button class="plain" aria-current={play.lunch.title == lunch.title} on.click={play.start(lunch)}>
    <span class="title">{lunch.title}</span>
    if play.saved.value.best.get(lunch.title) is some(best) {
      <small>{clock_text(best.ticks)}</small>
    }
    <span class="stars" role="img" aria-label={@stars.with_noun("star", "stars")}>
      for i in 0..3 { <Star is_earned={i < @stars}/> }
    </span>
  </button>
}

pub view Star(is_earned: Bool) {
  <span class="star" class.earned={is_earned}><Icon name={icons.star}/></span>
}
