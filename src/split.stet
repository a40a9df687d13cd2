// Divides a trade's lots among its orders, piece by piece, in proportion to what each one wants.
//
// Rounding each piece by itself would let the same order win the odd lot every time. So this rounds
// the running totals, by Balinski and Young's quota method, which never has to take a lot back.
//
// Each block has a split of its own, which starts from what its trade's earlier blocks bought. An
// order that has left short no longer counts, so some parts may then be ahead of their exact
// shares, and the others catch up as the pieces allow.
part proofs/split

// A full size and all that it has been given, in lots. It's one open order's, or else that of all
// the trade's completed orders together.
pub data Part { wanted: Int, given: Int }

pub type Split {
  pub readonly parts: List<Part>,
  // The parts' totals. They're the trade's, and so can be more than this block asks for or buys.
  pub readonly wanted: Int,
  pub readonly given: Int,
  // How much of `given` came from earlier blocks.
  pub readonly carried: Int,
}
  claim @wanted == @parts.sum(part => part.wanted) and @given == @parts.sum(part => part.given)
  claim 0 <= @carried <= @given <= @wanted and @wanted > 0
  claim every part in @parts { 0 <= part.given <= part.wanted and part.wanted > 0 }
  // If it began with nothing, each part is less than one lot from its exact share, which is
  // part.wanted * @given / @wanted.
  claim if @carried == 0 {
    every part in @parts {
      -@wanted < part.given * @wanted - part.wanted * @given < @wanted
    }
  }
  // That can be kept up, however much more is filled.
  claim if @carried == 0 {
    every later in @given..@wanted + 1 { can_cover(@parts, later, @wanted) }
  }

// The fewest lots that a part may hold when `filled` of the trade's `whole` are filled.
spec fn least_fair(part: Part, filled: Int, whole: Int) -> Int {
  if whole > 0 { max(part.given, part.wanted * filled / whole) } else { part.given }
}

spec fn least_total(parts: [Part], filled: Int, whole: Int) -> Int {
  parts.sum(part => least_fair(part, filled, whole))
}

spec fn can_cover(parts: [Part], filled: Int, whole: Int) -> Bool {
  least_total(parts, filled, whole) <= filled
}

// No part got a lot once it had its exact share, or went above that while any is a whole lot short.
pub spec fn is_fair(before: [Part], after: [Part], filled: Int, whole: Int) -> Bool {
  is_anyone_a_lot_short = any part in after { is_due(part, filled, whole) }
  after.size == before.size and every at, part in after {
    if part.given > before[at].given {
      (part.given - 1) * whole < part.wanted * filled
        and not (is_anyone_a_lot_short and part.given * whole > part.wanted * filled)
    }
  }
}

pub fn Split.new(take parts: List<Part>) -> Split {
  proved require every part in parts { 0 <= part.given <= part.wanted and part.wanted > 0 }
  proved require parts.sum(part => part.given) < parts.sum(part => part.wanted) <= Int.max_value()
  claim result.parts == old parts and result.carried == result.given < result.wanted

  whole = parts.sum(part => part.wanted)
  given = parts.sum(part => part.given)
  prove every later in 0..whole + 1 {
    if given == 0 { can_cover(parts, later, whole) }
  } by {
    covered_if_nothing_falls_due(parts, 0, later, whole)
  }

  Split { parts, wanted: whole, given, carried: given }
}

// Divides one more piece, and returns how many of its lots each part gets.
pub fn Split.divide(edit self, lots: Int) -> List<Int> {
  proved require 0 <= lots <= @wanted - @given
  claim result.sum() == lots and @given == old @given + lots and @wanted == old @wanted
  claim result.size == @parts.size == (old @parts).size and @carried == old @carried
  claim is_fair(old @parts, @parts, @given, @wanted)
  claim every at, gain in result {
    gain >= 0
      and @parts[at].given == (old @parts)[at].given + gain
      and @parts[at].wanted == (old @parts)[at].wanted
  }

  filled = @given + lots
  level = covered_level(@parts, filled, @wanted)
  var parts = with_whole_lots(@parts, level, @wanted)
  spec rounded_down = parts
  proof odd_lots_have_takers(@parts, rounded_down, level, filled, @wanted)
  give_odd_lots(edit parts, filled, @wanted)
  proof piece_is_fair(@parts, rounded_down, parts, level, filled, @wanted)
  proof if @carried == 0 {
    keeps_the_bound(@parts, rounded_down, parts, @given, filled, @wanted)
  }

  var gains = List<Int>()
  for at, part in parts {
    invariant every done, gain in gains { gain == parts[done].given - @parts[done].given }

    gains.push(part.given - @parts[at].given)
  }

  @parts = parts
  @given = filled
  gains
}

// The highest total, up to `filled`, at which `filled` lots can cover all that has fallen due. It's
// less than `filled` only while some part is catching up. A piece can be far too large to hand out
// lot by lot, so this searches by halves.
fn covered_level(parts: [Part], filled: Int, whole: Int) -> Int {
  proved require are_parts_of(parts, whole) and parts.sum(part => part.given) <= filled <= whole
  claim is_covered_level(parts, result, filled, whole)
  claim if can_cover(parts, filled, whole) { result == filled }

  if lots_due(parts, filled, whole) <= filled { return filled }

  var covered = 0, uncovered = filled
  while uncovered - covered > 1 {
    invariant 0 <= covered < uncovered <= filled
    invariant least_total(parts, covered, whole) <= filled < least_total(parts, uncovered, whole)

    middle = covered + (uncovered - covered) / 2
    if lots_due(parts, middle, whole) <= filled { covered = middle } else { uncovered = middle }
  }

  covered
}

fn lots_due(parts: [Part], level: Int, whole: Int) -> Int {
  proved require are_parts_of(parts, whole) and 0 <= level <= whole
  claim result == least_total(parts, level, whole)

  prove every part in parts { 0 <= least_fair(part, level, whole) <= part.wanted }
  proof sum_le(parts, part => least_fair(part, level, whole), part => part.wanted)
  parts.sum(part => part.lots_due(level, whole))
}

// Its exact share of `level`, rounded down, or what it has if that's more.
fn Part.lots_due(self, level: Int, whole: Int) -> Int {
  proved require 0 <= level <= whole and whole > 0
  claim result == least_fair(self, level, whole)

  max(@given, Int(i128(@wanted) * level / whole))
}

// Brings each part up to its exact share of `filled`, rounded down.
fn with_whole_lots(parts: [Part], filled: Int, whole: Int) -> List<Part> {
  proved require 0 <= filled <= whole and whole > 0
  claim got_whole_lots(parts, result, filled, whole)
  claim result.sum(part => part.wanted) == parts.sum(part => part.wanted)
  claim result.sum(part => part.given) == parts.sum(part => least_fair(part, filled, whole))

  parts.map(part => Part { ..part, given: part.lots_due(filled, whole) })
}

// Gives what rounding down left over to parts that are below their exact share, one lot each. Those
// whose next lot falls due soonest go first, so that later pieces can always cover what's due.
fn give_odd_lots(edit parts: List<Part>, filled: Int, whole: Int) {
  proved require are_parts_of(parts, whole) and has_takers(parts, filled, whole)
  claim got_odd_lots(old parts, parts, filled, whole)

  odd_lots = filled - parts.sum(part => part.given)
  line = line_for_odd_lots(parts, filled, whole)
  for served in 0..odd_lots {
    invariant parts.sum(part => part.wanted) == whole
    invariant parts.sum(part => part.given) == filled - odd_lots + served
    invariant every at, part in parts {
      part.wanted == (old parts)[at].wanted
        and part.given == (old parts)[at].given + if line[..served].has(at) { 1 } else { 0 }
    }

    parts[line[served]].given += 1
  }
}

// The positions of the parts that are below their exact share. In a tie, the earlier order is
// first.
fn line_for_odd_lots(parts: [Part], filled: Int, whole: Int) -> List<Int> {
  proved require are_parts_of(parts, whole)
  claim result.size == parts.count(part => is_short(part, filled, whole))
  claim every at in result { 0 <= at < parts.size and is_short(parts[at], filled, whole) }
  claim every at, part in parts {
    if is_short(part, filled, whole) { result.has(at) }
  }

  claim every second in 0..result.size {
    every first in 0..second {
      result[first] != result[second]
        and due(parts[result[first]], whole) <= due(parts[result[second]], whole)
    }
  }

  var short = List<Int>()
  for at, part in parts {
    invariant every done in short { 0 <= done < at and is_short(parts[done], filled, whole) }

    invariant every second in 0..short.size {
      every first in 0..second { short[first] != short[second] }
    }

    if i128(part.given) * whole < i128(part.wanted) * filled { short.push(at) }
  }

  dues = parts.map(part => part.next_lot_due(whole))
  short.sort_by(at => dues[at])
  short
}

// How many lots the trade will have filled when this part's exact share reaches its next lot.
fn Part.next_lot_due(self, whole: Int) -> i128 {
  proved require @wanted > 0
  claim result == due(self, whole)

  ((i128(@given) + 1) * whole + @wanted - 1) / @wanted
}
