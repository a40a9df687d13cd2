import ./audit

// The orders start with what's `held`, or else with nothing.
fn split_of(wants: [Int], held: [Int] = []) -> Split {
  Split.new(List.filled_by(wants.size, at => Part {
    wanted: wants[at],
    given: held.get(at) else 0,
  }))
}

fn divide_all(wants: [Int], pieces: [Int], held: [Int] = []) -> List<List<Int>> {
  var split = split_of(wants, held)
  pieces.map(lots => split.divide(lots))
}

test "a piece that divides evenly is exactly proportional" {
  expect divide_all([50, 30, 20], [10, 90]) == [[5, 3, 2], [45, 27, 18]]
}

test "equal orders take turns at the odd lot, earliest first" {
  expect divide_all([2, 2, 2], [1, 1, 2, 2]) == [[1, 0, 0], [0, 1, 0], [1, 0, 1], [0, 1, 1]]
}

test "a run of one-lot pieces doesn't starve the small order" {
  pieces = divide_all([90, 10], List.filled(50, 1))
  expect pieces.sum(gains => gains[1]) == 5
}

// By largest remainders, the third order would hold 2 of 10 lots, but only 1 of 11.
test "a later piece never takes a lot back" {
  expect divide_all([6, 6, 2], [10, 1]) == [[5, 4, 1], [0, 1, 0]]
}

test "the largest block doesn't overflow" {
  half = Int.max_value() / 2
  expect divide_all([half, half, 1], [2 * half, 1]) == [[half, half, 0], [0, 0, 1]]
}

test "an order that's ahead waits, and keeps its lots, while the others catch up" {
  expect divide_all([10, 10, 20], [2, 4, 9, 4], held: [5, 0, 0])
    == [[0, 1, 1], [0, 1, 3], [0, 3, 6], [1, 1, 2]]
}

test "the largest remainders catch up without going lot by lot" {
  third = Int.max_value() / 3
  expect divide_all([third, third, third], [third - 1, third - 1, 3], held: [third - 1, 0, 0])
    == [[0, third / 2, third / 2 - 1], [0, third / 2 - 1, third / 2], [1, 1, 1]]
}

type Few = Int where 1 <= it <= 40

test "every order stays within a lot of its exact share" (
  first: Few,
  others: List<Few>,
  pieces: List<Few>,
) {
  var wants: List<Int> = [first]
  for wanted in others { wants.push(wanted) }
  whole = wants.sum()
  var split = split_of(wants), held = List.filled(wants.size, 0), filled = 0
  for piece in pieces {
    lots = min(piece, whole - filled)
    gains = split.divide(lots)
    filled += lots
    expect gains.sum() == lots
    for at, gain in gains {
      held[at] += gain
      expect gain >= 0 and (held[at] * whole - wants[at] * filled).abs() < whole
    }
  }
}

// Each order is what it still wants, and one more than it holds.
test "any remainders are divided as if one lot at a time" (
  first: (Few, Few),
  others: List<(Few, Few)>,
  pieces: List<Few>,
) {
  orders = [first] + others
  wants = orders.map(order => order.0 + order.1 - 1)
  var held = orders.map(order => order.1 - 1), split = split_of(wants, held)
  for piece in pieces {
    lots = min(piece, wants.sum() - held.sum())
    _ = split.divide(lots)
    held = audit.after_piece(wants, held, lots)
    expect split.parts.map(part => part.given) == held
  }
}
