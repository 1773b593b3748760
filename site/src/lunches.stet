// The puzzles. Each has a room, a line of tea drinkers, and the windings that it starts with.
import ./rooms { Room }
import ./windings { Winding, ccw, cw }

pub data Lunch { title: Text, note: Text, room: Room, drinkers: Size, tangle: List<Winding> }

pub const menu: List<Lunch> = [
  Lunch {
    title: "Figure Eight",
    note: "Push the cart back along its own line, and the loops fall away behind it.",
    room: rooms.two_tables,
    drinkers: 5,
    tangle: [cw(:jade), ccw(:chili)],
  },
  Lunch {
    title: "Second Helping",
    note: "The line goes twice round Jade, so you'll have to go twice round it too.",
    room: rooms.three_tables,
    drinkers: 6,
    tangle: [cw(:jade), cw(:jade), cw(:ginger), ccw(:chili)],
  },
  Lunch {
    title: "The Pretzel",
    note: "Each table is wound once each way, and yet nothing cancels. Opposites have to be neighbors.",
    room: rooms.two_tables,
    drinkers: 10,
    tangle: [cw(:jade), cw(:chili), ccw(:jade), ccw(:chili)],
  },
  Lunch {
    title: "Cloverleaf",
    note: "The cart is heavy. Start each turn early, and let it swing.",
    room: rooms.four_tables,
    drinkers: 9,
    tangle: [ccw(:chili), cw(:jade), ccw(:plum), ccw(:plum), ccw(:ginger)],
  },
  Lunch {
    title: "Lazy Susan",
    note: "Everything comes back to Indigo, in the middle.",
    room: rooms.five_tables,
    drinkers: 9,
    tangle: [
      cw(:indigo), ccw(:jade), ccw(:indigo), cw(:plum), cw(:chili), cw(:indigo), cw(:ginger),
    ],
  },
  Lunch {
    title: "Long Life Noodle",
    note: "It's bad luck to cut a noodle, so this one has to come out whole.",
    room: rooms.five_tables,
    drinkers: 12,
    tangle: [
      ccw(:chili), ccw(:chili), cw(:ginger), cw(:indigo), cw(:jade), ccw(:plum), ccw(:jade),
      ccw(:indigo), cw(:plum), ccw(:ginger),
    ],
  },
]
