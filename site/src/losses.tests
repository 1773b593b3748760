import ./helpers { at, driven, folded, spelled, unwound }
import ./lunches { banquets }

fn described(losses: [Loss]) -> Text {
  losses
    .map(loss => spelled([loss.winding]) + if loss.is_folded_away { " folded" } else { "" })
    .join(", ")
}

test "each of two folds lists its table's windings and then its pairs, with its own time" {
  one = folded(driven(Game(banquets[2]), [at(-4200, 3500)]))
  two = folded(driven(one, [at(-1100, 3100)]))
  losses = losses_of(unwound(two))
  expect described(losses[..4]) == "-Chili folded, -Indigo folded, -Indigo folded, +Indigo folded"
  expect described(losses[4..]) == "-Ginger, +Ginger, +Jade, -Jade, +Plum, -Plum"
  expect losses.map(loss => loss.clock) == [one.clock] + List.filled(9, two.clock)
}

test "windings that the cart undid come before and after a fold's, as they did in play" {
  // The cart crosses Ginger's stripe, and comes back over it, on its way to Plum.
  stops = [at(-2000, 7000), at(-4000, 6000), at(-3000, 4000), at(1100, 4700)]
  losses = losses_of(unwound(folded(driven(Game(banquets[1]), stops))))
  expect described(losses)
    == "-Ginger, -Plum folded, +Plum folded, +Jade, -Jade, +Chili, -Chili, +Ginger, +Jade"
}
