import ./helpers { crept, unwound }
import ./lunches { banquets, regulars }

test "stars add up over several tries, and a time has to be under par" {
  var scores = Scores {}
  lunch = Lunch { ..regulars[0], par_seconds: 10 }
  expect scores.stars(lunch) == 0
  scores.record(lunch.title, Score { ticks: 600, bumps: 1 })
  expect scores.stars(lunch) == 1
  scores.record(lunch.title, Score { ticks: 599, bumps: 4 })
  expect scores.stars(lunch) == 2
  scores.record(lunch.title, Score { ticks: 9000, bumps: 0 })
  expect scores.stars(lunch) == 3 and scores.stars(regulars[1]) == 0
}

test "every star can be earned, by hurrying or by creeping" {
  lunch = regulars[each(0..6)]
  expect Score.of(unwound(Game(lunch))).meets(:quick, lunch)
  game = crept(Game(lunch))
  expect game.phase.is_won() and Score.of(game).meets(:careful, lunch)
}

// banquets.tests has the star for hurrying, which takes a fold.
test "a banquet's star for not bumping can be earned by creeping" {
  set_time_limit(120s)
  lunch = each(banquets)
  game = crept(Game(lunch))
  expect game.phase.is_won() and Score.of(game).meets(:careful, lunch)
}
