import ./windings { Turn }

const all_rooms = [two_tables, three_tables, four_tables, five_tables]

test "every table in every room can be wound either way" {
  room = all_rooms[each(0..4)]
  for table in room.tables {
    for turn in Turn.all {
      winding = Winding { cloth: table.cloth, turn }
      expect room.tangle([winding]).windings.list == [winding]
    }
  }
}
