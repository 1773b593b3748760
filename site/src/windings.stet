// The ordered list of the line's windings, and the one rule by which they cancel.

// Each table is known by its cloth.
pub table Cloth | title: Str {
  jade          | "Jade"
  chili         | "Chili"
  ginger        | "Ginger"
  plum          | "Plum"
  indigo        | "Indigo"
}

// Which way the line goes round a table, seen from above, on its way from the door to the cart.
pub type Turn = clockwise | counterclockwise

pub table Turn.opposite(self) -> Turn {
  :clockwise        => :counterclockwise
  :counterclockwise => :clockwise
}

pub data Winding { cloth: Cloth, turn: Turn }

pub fn cw(cloth: Cloth) -> Winding { Winding { cloth, turn: :clockwise } }
pub fn ccw(cloth: Cloth) -> Winding { Winding { cloth, turn: :counterclockwise } }

pub fn Winding.undoes(self, other: Winding) -> Bool {
  @cloth == other.cloth and @turn == other.turn.opposite()
}

// The list runs from the door to the cart.
pub type Windings { pub readonly list: List<Winding> }
  claim has_nothing_to_cancel(@list)

pub fn Windings.new() -> Windings { Windings { list: [] } }

// Adds a winding at the cart's end, where it cancels its neighbor if that's its opposite.
pub fn Windings.add(edit self, winding: Winding) {
  claim @list == with_winding(old @list, winding)

  // A winding that's buried under another never comes undone, and never moves.
  claim every i in 0..(old @list).size - 1 { @list[i] == (old @list)[i] }

  if @list.last() is some(neighbor) and winding.undoes(neighbor) {
    _ = @list.pop()
  } else {
    @list.push(winding)
  }
}

// The windings that have come off the end since `earlier`, in the order that they did.
pub fn Windings.undone_since(self, earlier: Windings) -> List<Winding> {
  // What's left out is just the part that the two lists begin with.
  spec shared = earlier.list.size - result.size
  claim 0 <= shared <= @list.size and @list[..shared] == earlier.list[..shared]
  claim result == earlier.list[shared..].reversed()
  claim result.is_empty() or shared == @list.size or @list[shared] != earlier.list[shared]

  var kept = 0
  while kept < earlier.list.size and @list.get(kept) == earlier.list[kept] { kept += 1 }
  earlier.list[kept..].reversed()
}

// The way to go round this table to undo a winding, if the last winding is round it.
pub fn Windings.turn_to_undo(self, cloth: Cloth) -> Turn? {
  claim every turn: Turn {
    (result == turn) == (with_winding(@list, Winding { cloth, turn }).size < @list.size)
  }

  last = try @list.last()
  if last.cloth == cloth { last.turn.opposite() } else { none }
}

// What a fold did with each winding. The numbers are places in the list as it was before.
pub data Removal {
  before: List<Winding>,
  folded: List<Int> = [],
  // These are in the order that they canceled, and each has the one nearer the door first.
  pairs: List<(Int, Int)> = [],
  kept: List<Int> = [],
}

pub fn Removal.count(self) -> Int { @folded.size + 2 * @pairs.size }

// Takes off every winding round one table, and then the opposites that this makes neighbors. Going
// from the door, the pair that's met first is always the one nearest to it.
pub fn Windings.fold_away(edit self, cloth: Cloth) -> Removal {
  claim @list == without(old @list, cloth)
  claim result.before == old @list and accounts_for(result, cloth, @list)

  var removal = Removal { before: @list }, left = List<Winding>()
  for at, winding in @list {
    if winding.cloth == cloth {
      removal.folded.push(at)
    } else if left.last() is some(neighbor) and winding.undoes(neighbor) {
      _ = left.pop()
      removal.pairs.push((removal.kept.remove(left.size), at))
    } else {
      left.push(winding)
      removal.kept.push(at)
    }
  }

  @list = left
  removal
}

// The list that's made by adding each winding in turn, apart from those round this table.
pub spec fn without(list: [Winding], cloth: Cloth) -> [Winding] {
  claim has_nothing_to_cancel(result)

  last = list.last() else return []
  earlier = without(list[..list.size - 1], cloth)
  if last.cloth == cloth { earlier } else { with_winding(earlier, last) }
}

// Whether a removal took just this table's windings and some opposites, and left the rest in order.
// This owes nothing to `without`.
pub spec fn accounts_for(removal: Removal, cloth: Cloth, left: [Winding]) -> Bool {
  Removal { before, folded, pairs, kept } = removal
  folded == range_list(0, before.size).filter(at => before[at].cloth == cloth)
    and left.size == kept.size
    and left.size + folded.size + 2 * pairs.size == before.size
    and (every at in 0..before.size {
      folded.has(at) or kept.has(at) or any pair in pairs { pair.0 == at or pair.1 == at }
    })
    and (every i, at in kept {
      0 <= at < before.size and left[i] == before[at] and left[i].cloth != cloth
    })
    and (every later in 0..kept.size {
      every earlier in 0..later { kept[earlier] < kept[later] }
    })
    and every (first, second) in pairs {
      0 <= first < second < before.size
        and are_opposite(before[first], before[second])
        and every at in kept { at < first or second < at }
    }
}

pub spec fn are_opposite(a: Winding, b: Winding) -> Bool { a.cloth == b.cloth and a.turn != b.turn }

pub spec fn has_nothing_to_cancel(list: [Winding]) -> Bool {
  every i in 1..list.size { not are_opposite(list[i - 1], list[i]) }
}

pub spec fn with_winding(list: [Winding], winding: Winding) -> [Winding] {
  claim if has_nothing_to_cancel(list) { has_nothing_to_cancel(result) }

  if list.size > 0 and are_opposite(list[list.size - 1], winding) {
    list[..list.size - 1]
  } else {
    list + [winding]
  }
}

// A wrong turn can always be taken back.
pub proof fn opposites_cancel(list: [Winding], there: Winding, back: Winding) {
  require has_nothing_to_cancel(list) and are_opposite(there, back)
  claim with_winding(with_winding(list, there), back) == list
}
