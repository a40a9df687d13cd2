// A run's options and input as plain numbers, which a test gives to the program and to the auditor.

// Times are in milliseconds, except for the pace, and the band is in hundredths of a percent.
pub data Rules {
  lot: Int = 100,
  band: Int = 50,
  slots: Int = 3,
  gather: Int = 50,
  life: Int = 1000,
  pace_micros: Int = 100_000,
  fee_millionths: Int = 2750,
  min_fee_cents: Int = 2500,
}

// The limit is in cents.
pub data Request { id: Text, portfolio: Text, symbol: Text, shares: Int, limit: Int }

pub type Line =
  | buy(Request)
  | cancel(id: Text)
  | limit(id: Text, portfolio: Text, cents: Int)
  | wait(ms: Int)

pub data Session { rules: Rules, seed: Int, lines: List<Line> }

// The ranges are small, so that orders often share a block and cancellations often hit one.
pub type Step =
  | buy(portfolio: Digit, is_bank: Bool, lots: Lots, cents: Digit)
  | cancel(back: Digit)
  | limit(back: Digit, cents: Move)
  | wait(ms: u8)

pub type Digit = Int where 0 <= it <= 9
pub type Move = Int where -10 <= it <= 20  // From the cheapest pieces to outside any band.
pub type Lots = Int where 1 <= it <= 50

pub fn Session.new(steps: [Step], rules: Rules, seed: Int) -> Session {
  var lines = List<Line>(), order_count = 0, owners = List<Text>()
  for step in steps {
    match step {
      :buy(portfolio, is_bank, lots, cents) => {
        order_count += 1
        owners.push("p{portfolio}")
        lines.push(:buy(Request {
          id: "o{order_count}",
          portfolio: "p{portfolio}",
          symbol: if is_bank { "D05" } else { "Z74" },
          shares: lots * rules.lot,
          limit: 1000 + cents,
        }))
      }
      :cancel(back) => if back < order_count { lines.push(:cancel("o{order_count - back}")) }
      :limit(back, cents) => if back < order_count {
        lines.push(:limit("o{order_count - back}", owners[order_count - back - 1], 1000 + cents))
      }
      :wait(ms) => lines.push(:wait(ms))
    }
  }

  Session { rules, seed, lines }
}

pub fn Session.options(self) -> Text {
  Rules { lot, band, slots, gather, life, pace_micros, fee_millionths, min_fee_cents } = @rules
  times = "--gather {gather}ms --life {life}ms --pace {pace_micros}us"
  fees = "--fee {four_places(fee_millionths)} --min-fee {two_places(min_fee_cents)}"
  "--lot {lot} --band {two_places(band)} --slots {slots} {times} {fees} --seed={@seed}"
}

pub fn Session.input(self) -> Text {
  texts = @lines.map(line => match line {
    :buy(Request { id, portfolio, symbol, shares, limit }) =>
      "buy {id} {portfolio} {symbol} {shares} {two_places(limit)}\n"
    :cancel(id) => "cancel {id}\n"
    :limit(id, portfolio, cents) => "limit {id} {portfolio} {two_places(cents)}\n"
    :wait(ms) => "wait {ms}ms\n"
  })

  texts.join("")
}

pub fn two_places(hundredths: Int) -> Text { "{hundredths / 100}.{(hundredths % 100).zero_pad(2)}" }

pub fn four_places(units: i128) -> Text { "{units / 10_000}.{Int(units % 10_000).zero_pad(4)}" }
