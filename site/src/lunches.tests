import ./game { Game }
import ./helpers { spelled, unwound }
import ./tightening { tighten_with_no_fold }

test "each lunch's line starts with just the windings that it's given, and ends at the cart" {
  for lunch in regulars {
    line = lunch.room.tangle(lunch.tangle)
    expect line.windings.list == lunch.tangle and line.end() == lunch.room.start
  }
}

test "a surprise has more windings than tables" (seed: u32) {
  lunch = surprise(seed)
  expect lunch.room.tables.size < lunch.tangle.size <= 8
}

test "a surprise winds no table more than twice" (seed: u32) {
  tangle = surprise(seed).tangle
  expect tangle.all(winding => tangle.count(other => other.cloth == winding.cloth) <= 2)
}

test "a surprise can be unwound by driving" {
  lunch = surprise(each(0..20))
  game = Game(lunch)
  expect game.line.windings.list == lunch.tangle and unwound(game).phase == :serving
}

// How many windings a fold leaves. This works on the list's text, so it owes nothing to the game.
fn slowly_left_by_fold(tangle: [Winding], cloth: Cloth) -> Int {
  var text = spelled(tangle.filter(winding => winding.cloth != cloth)).replace(" ", "")
  for _ in tangle {
    for name in Cloth.all.map(other => "{other.title}") {
      text = text.replace("+{name}-{name}", "").replace("-{name}+{name}", "")
    }
  }

  text.bytes.count(letter => letter is '+' | '-')
}

test "each of 200 Banquet Surprises has one fold that's plainly the best" {
  set_time_limit(120s)
  var shapes = Set<(Int, Int)>()
  for seed in 0..200 {
    lunch = banquet_surprise(seed)
    (tables, tangle) = (lunch.room.tables, lunch.tangle)
    expect tables.size is 4 | 5 and 7 <= tangle.size <= 10 and lunch.folds_allowed == 1
    for i in 1..tangle.size {
      expect tangle[i].cloth != tangle[i - 1].cloth or tangle[i].turn == tangle[i - 1].turn
    }

    left = tables.map(table => slowly_left_by_fold(tangle, table.cloth))
    best = left.min() else panic("there are no tables")
    expect left.count(other => other < best + 2) == 1 and best * 2 < tangle.size
    shapes.add((tables.size, tangle.size))
  }

  expect shapes.size == 8
}

test "a Banquet Surprise's line starts with its windings" {
  set_time_limit(120s)
  lunch = banquet_surprise(each(0..40))
  line = lunch.room.tangle(lunch.tangle)

  // With its 20 spare meters, that's no longer than the one that gathering.tests times.
  expect line.windings.list == lunch.tangle and line.length() < 150_000
}

test "each lunch is of the kind that the menu lists it as, and only banquets have folds" (
  seed: u32,
) {
  (chefs, feast) = (surprise(seed), banquet_surprise(seed))
  expect regulars.all(lunch => lunch.kind == :regular) and chefs.kind == :chefs_surprise
  expect banquets.all(lunch => lunch.kind == :banquet) and feast.kind == :banquet_surprise
  expect (regulars + banquets + [chefs, feast]).all(
    lunch => lunch.kind.is_banquet == (lunch.folds_allowed > 0)
  )
}

expect lunch_after("Figure Eight") == regulars[1]

expect ["Long Life Noodle", "Nested Baskets", "Lotus Wrap"].map(title => lunch_after(title)?.title)
  == [some("Nested Baskets"), some("Lotus Wrap"), some("Wedding Feast")]

expect ["Wedding Feast", surprise_title, banquet_surprise_title].all(it => lunch_after(it) is none)

test "a line that's left alone comes to rest" {
  var line = Game(regulars[each(0..6)]).line
  for _ in 0..1200 { tighten_with_no_fold(edit line) }
  resting = copy line
  tighten_with_no_fold(edit line)
  expect line == resting
}
