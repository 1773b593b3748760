// The lunches to choose from, with the stars that each has earned.
import icons { Icon }
import ./lunches { Lunch, banquet_surprise_title, banquets, regulars, surprise_title }
import ./play
import ./wording { clock_text }

pub view MenuBoard() {
  <nav aria-label="Menu">
    <h2>"Menu"</h2>
    for lunch in regulars key lunch.title { <Dish lunch={lunch}/> }
    <Surprise title={surprise_title} on.order={play.start_surprise()}/>
    <h3>"Banquets"</h3>
    for lunch in banquets key lunch.title { <Dish lunch={lunch}/> }
    <Surprise title={banquet_surprise_title} on.order={play.start_banquet_surprise()}/>
  </nav>
}

view Surprise(title: Str, on.order) {
  <button class="plain" aria-current={play.lunch.title == title} on.click={on.order()}>
    <span class="title">{title}</span>
    <Icon name={icons.dices}/>
  </button>
}

view Dish(lunch: Lunch) {
  live stars = play.saved.value.stars(lunch)

  <button class="plain" aria-current={play.lunch.title == lunch.title} on.click={play.start(lunch)}>
    <span class="title">{lunch.title}</span>
    if play.saved.value.best.get(lunch.title) is some(best) {
      <small>{clock_text(best.ticks)}</small>
    }
    <span class="stars" role="img" aria-label={@stars.with_noun("star", "stars")}>
      for i in 0..3 { <Star is_earned={i < @stars}/> }
    </span>
  </button>
}

pub view Star(is_earned: Bool) {
  <span class="star" class.earned={is_earned}><Icon name={icons.star}/></span>
}
