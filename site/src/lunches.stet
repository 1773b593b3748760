// The puzzles. Each has a room, a line of tea drinkers, and the windings that it starts with.
import random
import ./rooms { Room }
import ./windings { Cloth, Winding, Windings, ccw, cw }

// Each surprise is a fresh tangle, so a best time for one would mean nothing, and the menu shows
// none. Chef's Surprise saves its score all the same, since it always has, and what's stored has to
// stay as it is.
pub table Kind     | is_banquet: Bool | saves_score: Bool {
  regular          | false            | true
  chefs_surprise   | false            | true
  banquet          | true             | true
  banquet_surprise | true             | false
}

pub data Lunch {
  kind: Kind,
  title: Text,
  note: Text,
  room: Room,
  drinkers: Size,
  par_seconds: Int,
  tangle: List<Winding>,
  folds_allowed: Size = 0,
}

// These come first on the menu, and have no folds.
pub const regulars: List<Lunch> = [
  Lunch {
    kind: :regular,
    title: "Figure Eight",
    note: "Push the cart back along its own line, and the loops fall away behind it.",
    room: rooms.two_tables,
    drinkers: 5,
    par_seconds: 15,
    tangle: [cw(:jade), ccw(:chili)],
  },
  Lunch {
    kind: :regular,
    title: "Second Helping",
    note: "The line goes twice round Jade, so you'll have to go twice round it too.",
    room: rooms.three_tables,
    drinkers: 6,
    par_seconds: 22,
    tangle: [cw(:jade), cw(:jade), cw(:ginger), ccw(:chili)],
  },
  Lunch {
    kind: :regular,
    title: "The Pretzel",
    note: "Each table is wound once each way, and yet nothing cancels. Opposites have to be neighbors.",
    room: rooms.two_tables,
    drinkers: 10,
    par_seconds: 30,
    tangle: [cw(:jade), cw(:chili), ccw(:jade), ccw(:chili)],
  },
  Lunch {
    kind: :regular,
    title: "Cloverleaf",
    note: "The cart is heavy. Start each turn early, and let it swing.",
    room: rooms.four_tables,
    drinkers: 9,
    par_seconds: 40,
    tangle: [ccw(:chili), cw(:jade), ccw(:plum), ccw(:plum), ccw(:ginger)],
  },
  Lunch {
    kind: :regular,
    title: "Lazy Susan",
    note: "Everything comes back to Indigo, in the middle.",
    room: rooms.five_tables,
    drinkers: 9,
    par_seconds: 45,
    tangle: [
      cw(:indigo), ccw(:jade), ccw(:indigo), cw(:plum), cw(:chili), cw(:indigo), cw(:ginger),
    ],
  },
  Lunch {
    kind: :regular,
    title: "Long Life Noodle",
    note: "It's bad luck to cut a noodle, so this one has to come out whole.",
    room: rooms.five_tables,
    drinkers: 12,
    par_seconds: 75,
    tangle: [
      ccw(:chili), ccw(:chili), cw(:ginger), cw(:indigo), cw(:jade), ccw(:plum), ccw(:jade),
      ccw(:indigo), cw(:plum), ccw(:ginger),
    ],
  },
]

// In these the player may fold a table away. No note may say which is best.
pub const banquets: List<Lunch> = [
  Lunch {
    kind: :banquet,
    title: "Nested Baskets",
    note: "Drive up to a table, and fold it away with F or the button. Its windings leave the list, and opposites that meet cancel.",
    room: rooms.three_tables,
    drinkers: 6,
    par_seconds: 12,
    tangle: [cw(:jade), cw(:chili), cw(:ginger), ccw(:chili), ccw(:jade)],
    folds_allowed: 1,
  },
  Lunch {
    kind: :banquet,
    title: "Lotus Wrap",
    note: "The clock waits for your first push, so there's time to read the list.",
    room: rooms.four_tables,
    drinkers: 8,
    par_seconds: 20,
    tangle: [
      cw(:jade), ccw(:plum), cw(:ginger), cw(:chili), cw(:jade), cw(:plum), ccw(:jade), ccw(:chili),
    ],
    folds_allowed: 1,
  },
  Lunch {
    kind: :banquet,
    title: "Wedding Feast",
    note: "There are two folds today, and it takes the right couple.",
    room: rooms.five_tables,
    drinkers: 9,
    par_seconds: 20,
    tangle: [
      cw(:plum), cw(:jade), ccw(:indigo), ccw(:ginger), ccw(:chili), ccw(:indigo), cw(:ginger),
      cw(:indigo), ccw(:jade), ccw(:plum),
    ],
    folds_allowed: 2,
  },
]

pub const surprise_title = "Chef's Surprise"

pub fn surprise(seed: Int) -> Lunch {
  var rng = random.new(seed)
  room = [rooms.three_tables, rooms.four_tables, rooms.five_tables][rng.below(3)]
  count = room.tables.size + rng.between(1, 3)

  // A third lap of one table would be hard to make out.
  tangle = random_tangle(edit rng, room, count, 2)
  Lunch {
    kind: :chefs_surprise,
    title: surprise_title,
    note: "The chef ties a fresh tangle each time that you order this.",
    room,
    drinkers: rng.between(6, 11),
    par_seconds: 8 * count,
    tangle: tangle.list,
  }
}

pub const banquet_surprise_title = "Banquet Surprise"

pub fn banquet_surprise(seed: Int) -> Lunch {
  var rng = random.new(seed)
  room = [rooms.four_tables, rooms.five_tables][rng.below(2)]
  count = rng.between(7, 10)
  loop {
    tangle = random_tangle(edit rng, room, count, 3)
    left = room.tables.map(table => left_by_fold(copy tangle, table.cloth)).sorted()

    // One fold stands out, and lets most of the tangle fall apart.
    if left[0] + 2 <= left[1] and left[0] * 2 < count {
      return Lunch {
        kind: :banquet_surprise,
        title: banquet_surprise_title,
        note: "The chef ties a fresh tangle each time, and one table holds most of it together.",
        room,
        drinkers: rng.between(6, 11),
        par_seconds: 14 + 4 * left[0],
        tangle: tangle.list,
        folds_allowed: 1,
      }
    }
  }
}

fn left_by_fold(take tangle: Windings, cloth: Cloth) -> Int {
  _ = tangle.fold_away(cloth)
  tangle.list.size
}

// No table has more than `most_laps` of the windings.
fn random_tangle(edit rng: random.Rng, room: Room, count: Int, most_laps: Int) -> Windings {
  var tangle = Windings()
  while tangle.list.size < count {
    cloth = room.tables[rng.below(room.tables.size)].cloth
    if tangle.list.count(winding => winding.cloth == cloth) == most_laps { continue }
    tangle.add(if rng.chance(0.5) { cw(cloth) } else { ccw(cloth) })
  }

  tangle
}

pub fn lunch_after(title: Str) -> Lunch? {
  courses = regulars + banquets
  courses.get((try courses.find_where(lunch => lunch.title == title)) + 1)
}
