fn windings_from(added: [Winding]) -> Windings {
  var windings = Windings()
  for winding in added { windings.add(winding) }
  windings
}

fn left_of(added: [Winding]) -> List<Winding> { windings_from(added).list }

test "neighboring opposites round one table cancel, from the inside out" {
  expect left_of([cw(:jade), ccw(:jade)]).is_empty()
  expect left_of([cw(:plum), ccw(:jade), cw(:chili), ccw(:chili), cw(:jade)]) == [cw(:plum)]
}

test "two windings the same way pile up" {
  expect left_of([cw(:jade), cw(:jade)]) == [cw(:jade), cw(:jade)]
}

test "opposites round different tables don't cancel" {
  expect left_of([cw(:jade), ccw(:chili)]) == [cw(:jade), ccw(:chili)]
}

test "opposites with another winding between them don't cancel" {
  knot = [cw(:jade), cw(:chili), ccw(:jade), ccw(:chili)]
  expect left_of(knot) == knot
}

test "any tangle comes out when it's retraced" (tangle: List<Winding>) {
  way_back = tangle.reversed().map(winding => Winding { ..winding, turn: winding.turn.opposite() })
  expect left_of(tangle + way_back).is_empty()
}

test "what has come undone is listed from the cart's end, and a new winding hides none of it" {
  earlier = windings_from([cw(:plum), cw(:jade), ccw(:chili)])
  expect windings_from([cw(:plum), cw(:ginger), ccw(:chili)]).undone_since(earlier)
    == [ccw(:chili), cw(:jade)]
  expect windings_from(earlier.list + [cw(:jade)]).undone_since(earlier).is_empty()
}

test "a fold takes off its table's windings, and then the pairs that meet, from the inside out" {
  var windings = windings_from([cw(:jade), cw(:chili), cw(:ginger), ccw(:chili), ccw(:jade)])
  removal = windings.fold_away(:ginger)
  expect windings.list.is_empty() and removal.count() == 5
  expect removal.folded == [2] and removal.pairs == [(1, 3), (0, 4)]
}

test "when a winding has an opposite on each side, the one nearer the door cancels it" {
  var windings = windings_from([cw(:jade), cw(:plum), ccw(:jade), cw(:plum), cw(:jade)])
  removal = windings.fold_away(:plum)
  expect removal.pairs == [(0, 2)] and removal.kept == [4] and windings.list == [cw(:jade)]
}

test "folding a table that has no windings changes nothing" {
  list = each(List<Winding>(), [cw(:jade), cw(:jade)])
  var windings = windings_from(list)
  expect windings.fold_away(:plum).count() == 0 and windings.list == list
}

// The rule just as it's worded, which looks for each pair afresh from the door.
fn slow_fold(before: [Winding], cloth: Cloth) -> Removal {
  places = List.filled_by(before.size, at => at)
  var removal = Removal {
    before,
    folded: places.filter(at => before[at].cloth == cloth),
    kept: places.filter(at => before[at].cloth != cloth),
  }

  var i = 1
  while i < removal.kept.size {
    (first, second) = (removal.kept[i - 1], removal.kept[i])
    if before[first].cloth == before[second].cloth and before[first].turn != before[second].turn {
      removal.pairs.push((first, second))
      removal.kept.remove_range(i - 1, i + 1)
      i = 1
    } else {
      i += 1
    }
  }

  removal
}

test "a fold does just what the slow rule does, to every list of six windings round three tables" {
  kinds = [cw(:jade), ccw(:jade), cw(:chili), ccw(:chili), cw(:plum)]
  for number in 0..kinds.size.pow(6) {
    var windings = windings_from(List.filled_by(6, i => kinds[number / 5.pow(i) % 5]))
    expected = slow_fold(windings.list, :plum)
    expect windings.fold_away(:plum) == expected
    expect windings.list == expected.kept.map(at => expected.before[at])
  }
}

test "a fold does just what the slow rule does, to any list" (tangle: List<Winding>, cloth: Cloth) {
  var windings = windings_from(tangle)
  expected = slow_fold(windings.list, cloth)
  expect windings.fold_away(cloth) == expected
}
