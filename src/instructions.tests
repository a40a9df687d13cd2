import ./samples { order }

test "each kind of line is read" {
  expect parse("buy a tan D05 300 38.50", 100) == :buy(order("a", 3, 38.50))
  expect parse("  buy\ta  tan d05 300 38.5 ", 100) == :buy(order("a", 3, 38.50))
  expect parse("cancel a", 100) == :cancel("a", none)
  expect parse("cancel a Tan", 100) == :cancel("a", "Tan")
  expect parse("limit a Tan 38.6", 100)
    == :limit(NewLimit { order_id: "a", portfolio: "Tan", price: 38.60 })
  expect parse("wait 1.5s", 100) == :wait(1500ms)
  expect parse(each("", "  ", " # buy low"), 100) is none
}

test "a mistake is named, and nothing is rounded" {
  expect parse("buy a tan D05 150 38.50", 100) fails :odd_lot
  for shares in ["0", "-100", "1e3", "100000000000000000000"] {
    expect parse("buy a tan D05 {shares} 38.50", 100) fails :bad_shares
  }

  for limit in ["0", "-1", "0.205", "market", "100000000000000000"] {
    expect parse("buy a tan D05 100 {limit}", 100) fails :bad_limit
    expect parse("limit a tan {limit}", 100) fails :bad_limit
  }

  expect parse(each("wait -1s", "wait soon"), 100) fails :bad_time
  expect parse(each("sell a tan D05 100 1", "cancel", "cancel a b c"), 100) fails :unknown_form
  expect parse(each("limit", "limit a 38.50", "limit a tan 38.50 now"), 100) fails :limit_form
  expect parse(concat(["cancel ", [each(0xff, 0x1b)]]), 100) fails :not_text
}

type Lots = Int where 1 <= it <= Int.max_value() / 100

test "an order reads back as it was written" (lots: Lots, limit: Price) {
  expect parse("buy a tan D05 {lots * 100} {limit}", 100) == :buy(order("a", lots, limit))
}

// What the text says in cents, if it's only digits with at most one point, after an optional +.
fn cents_as_written(text: Str) -> Int? {
  (dollars, places) = text.trim_prefix("+").cut('.')
  cents = (places else "").pad_end(2, '0')
  if cents[2..].bytes.any(digit => digit != '0') { return none }
  "{dollars}{cents[..2]}".parse_digits(10)
}

test "a limit is taken just when it's plain dollars and cents above 0, and at that value" {
  keys = ["", "0", "3", ".", "+", "-", "e", "E", "x", "_", ","]
  start = "{each(keys)}{each(keys)}"
  for third in keys {
    for fourth in keys {
      for last in keys {
        text = "{start}{third}{fourth}{last}"
        expect (text, parse_price(text)?.units else 0) == (text, cents_as_written(text) else 0)
      }
    }
  }
}

// An editor shows each part between CRs as a line of its own.
test "a line is skipped just when it shows as one comment, or as nothing" {
  parts = ["", " \t", "#", " # note", "cancel a", "buy a tan D05 100 1"]
  shown = [each(parts), each(parts), each(parts), each(parts)]
  written = shown.filter(part => not part.is_blank())
  is_skipped = (parse(shown.join("\r"), 100) is none) catch _ { false }
  expect is_skipped == (written.size <= 1 and written.all(part => part.has('#')))
}
