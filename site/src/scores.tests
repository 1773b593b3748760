import ./lunches { menu }

test "stars add up over several tries, and a time has to be under par" {
  var scores = Scores {}
  lunch = Lunch { ..menu[0], par_seconds: 10 }
  expect scores.stars(lunch) == 0
  scores.record(lunch.title, Score { ticks: 600, bumps: 1 })
  expect scores.stars(lunch) == 1
  scores.record(lunch.title, Score { ticks: 599, bumps: 4 })
  expect scores.stars(lunch) == 2
  scores.record(lunch.title, Score { ticks: 9000, bumps: 0 })
  expect scores.stars(lunch) == 3 and scores.stars(menu[1]) == 0
}
