// Divides a block's lots among its orders, piece by piece, in proportion to what each one wants.
//
// Rounding each piece by itself would let the same order win the odd lot every time. So this rounds
// the running totals, by Balinski and Young's quota method, which never has to take a lot back.

// One order's part of a block, in lots.
pub data Part { wanted: Int, given: Int }

pub type Split { pub readonly parts: List<Part>, pub readonly wanted: Int, pub readonly given: Int }

pub fn Split.new(wants: [Int]) -> Split {
  Split { parts: wants.map(wanted => Part { wanted, given: 0 }), wanted: wants.sum(), given: 0 }
}

// Divides one more piece, and returns how many of its lots each part gets.
pub fn Split.divide(edit self, lots: Int) -> List<Int> {
  require 0 <= lots <= @wanted - @given

  filled = @given + lots
  var parts = with_whole_lots(@parts, filled, @wanted)
  give_odd_lots(edit parts, filled, @wanted)
  gains = List.filled_by(parts.size, at => parts[at].given - @parts[at].given)
  @parts = parts
  @given = filled
  gains
}

// Brings each part up to its exact share of `filled`, rounded down.
fn with_whole_lots(parts: [Part], filled: Int, whole: Int) -> List<Part> {
  parts.map(part => Part {
    ..part,
    given: max(part.given, Int(i128(part.wanted) * filled / whole)),
  })
}

// Gives what rounding down left over to parts that are below their exact share, one lot each. Those
// whose next lot falls due soonest go first, so that later pieces can always cover what's due.
fn give_odd_lots(edit parts: List<Part>, filled: Int, whole: Int) {
  odd_lots = filled - parts.sum(part => part.given)
  var short = List<Int>()
  for at, part in parts {
    if i128(part.given) * whole < i128(part.wanted) * filled { short.push(at) }
  }

  short.sort_by(at => parts[at].next_lot_due(whole))
  for at in short[..odd_lots] { parts[at].given += 1 }
}

// How many lots the block will have filled when this part's exact share reaches its next lot.
fn Part.next_lot_due(self, whole: Int) -> Int {
  Int((i128(@given + 1) * whole + @wanted - 1) / @wanted)
}
