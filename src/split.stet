// Divides a block's lots among its orders, piece by piece, in proportion to what each one wants.
//
// Rounding each piece by itself would let the same order win the odd lot every time. So this rounds
// the running totals, by Balinski and Young's quota method, which never has to take a lot back.
part proofs/split

// One order's part of a block, in lots.
pub data Part { wanted: Int, given: Int }

pub type Split { pub readonly parts: List<Part>, pub readonly wanted: Int, pub readonly given: Int }
  claim @wanted == @parts.sum(part => part.wanted) and @given == @parts.sum(part => part.given)
  claim 0 <= @given <= @wanted and @wanted > 0
  claim every part in @parts { 0 <= part.given <= part.wanted and part.wanted > 0 }
  // Each part is less than one lot from its exact share, part.wanted * @given / @wanted.
  claim every part in @parts {
    -@wanted < part.given * @wanted - part.wanted * @given < @wanted
  }
  // That can be kept up, however much more is filled.
  claim every later in @given..@wanted + 1 { can_cover(@parts, later, @wanted) }

// The fewest lots that a part may hold when `filled` of the block's `whole` are filled.
spec fn least_fair(part: Part, filled: Int, whole: Int) -> Int {
  if whole > 0 { max(part.given, part.wanted * filled / whole) } else { part.given }
}

spec fn can_cover(parts: [Part], filled: Int, whole: Int) -> Bool {
  parts.sum(part => least_fair(part, filled, whole)) <= filled
}

pub fn Split.new(wants: [Int]) -> Split {
  proved require wants.size > 0 and every wanted in wants { wanted > 0 }
  proved require wants.sum() <= Int.max_value()
  claim result.parts == wants.map(wanted => Part { wanted, given: 0 })
  claim result.wanted == wants.sum() and result.given == 0

  parts = wants.map(wanted => Part { wanted, given: 0 })
  whole = wants.sum()
  prove every later in 0..whole + 1 { can_cover(parts, later, whole) } by {
    covered_if_nothing_falls_due(parts, 0, later, whole)
  }

  Split { parts, wanted: whole, given: 0 }
}

// Divides one more piece, and returns how many of its lots each part gets.
pub fn Split.divide(edit self, lots: Int) -> List<Int> {
  proved require 0 <= lots <= @wanted - @given
  claim result.sum() == lots and @given == old @given + lots and @wanted == old @wanted
  claim result.size == @parts.size == (old @parts).size
  claim every at, gain in result {
    gain >= 0
      and @parts[at].given == (old @parts)[at].given + gain
      and @parts[at].wanted == (old @parts)[at].wanted
  }

  filled = @given + lots
  var parts = with_whole_lots(@parts, filled, @wanted)
  spec rounded_down = parts
  give_odd_lots(edit parts, filled, @wanted)
  prove every later in filled..@wanted + 1 { can_cover(parts, later, @wanted) } by {
    whole_lots_keep_cover(@parts, rounded_down, filled, later, @wanted)
    odd_lots_keep_cover(rounded_down, parts, filled, later, @wanted)
  }

  prove every at, part in parts {
    part.given <= part.wanted and -@wanted < part.given * @wanted - part.wanted * filled < @wanted
  } by {
    stays_within_a_lot(@parts[at], rounded_down[at], part, @given, filled, @wanted)
  }

  var gains = List<Int>()
  for at, part in parts {
    invariant every done, gain in gains { gain == parts[done].given - @parts[done].given }

    gains.push(part.given - @parts[at].given)
  }

  @parts = parts
  @given = filled
  gains
}

// Brings each part up to its exact share of `filled`, rounded down.
fn with_whole_lots(parts: [Part], filled: Int, whole: Int) -> List<Part> {
  proved require 0 <= filled <= whole and whole > 0
  claim got_whole_lots(parts, result, filled, whole)
  claim result.sum(part => part.wanted) == parts.sum(part => part.wanted)
  claim result.sum(part => part.given) == parts.sum(part => least_fair(part, filled, whole))

  parts.map(part => Part {
    ..part,
    given: max(part.given, Int(i128(part.wanted) * filled / whole)),
  })
}

// Gives what rounding down left over to parts that are below their exact share, one lot each. Those
// whose next lot falls due soonest go first, so that later pieces can always cover what's due.
fn give_odd_lots(edit parts: List<Part>, filled: Int, whole: Int) {
  proved require is_rounded_down(parts, filled, whole) and parts.sum(part => part.given) <= filled
  claim got_odd_lots(old parts, parts, filled, whole)

  odd_lots = filled - parts.sum(part => part.given)
  line = line_for_odd_lots(parts, filled, whole)

  // There's always someone to take each one.
  prove odd_lots <= line.size by { enough_are_short(parts, filled, whole) }

  for served in 0..odd_lots {
    invariant parts.sum(part => part.wanted) == whole
    invariant parts.sum(part => part.given) == filled - odd_lots + served
    invariant every at, part in parts {
      part.wanted == (old parts)[at].wanted
        and part.given == (old parts)[at].given + if line[..served].has(at) { 1 } else { 0 }
    }

    parts[line[served]].given += 1
  }
}

// The positions of the parts that are below their exact share. In a tie, the earlier order is
// first.
fn line_for_odd_lots(parts: [Part], filled: Int, whole: Int) -> List<Int> {
  proved require is_rounded_down(parts, filled, whole)
  claim result.size == parts.count(part => is_short(part, filled, whole))
  claim every at in result { 0 <= at < parts.size and is_short(parts[at], filled, whole) }
  claim every at, part in parts {
    if is_short(part, filled, whole) { result.has(at) }
  }

  claim every second in 0..result.size {
    every first in 0..second {
      result[first] != result[second]
        and due(parts[result[first]], whole) <= due(parts[result[second]], whole)
    }
  }

  var short = List<Int>()
  for at, part in parts {
    invariant every done in short { 0 <= done < at and is_short(parts[done], filled, whole) }

    invariant every second in 0..short.size {
      every first in 0..second { short[first] != short[second] }
    }

    if i128(part.given) * whole < i128(part.wanted) * filled { short.push(at) }
  }

  dues = parts.map(part => part.next_lot_due(whole))
  short.sort_by(at => dues[at])
  short
}

// How many lots the block will have filled when this part's exact share reaches its next lot.
fn Part.next_lot_due(self, whole: Int) -> i128 {
  proved require @wanted > 0
  claim result == due(self, whole)

  ((i128(@given) + 1) * whole + @wanted - 1) / @wanted
}
