// Reads one line of the advisers' input.
import time
import ./orders { Count, Order, Price, Sgd, Stock }

pub type Instruction =
  | buy(Order)
  | cancel(order_id: Text, portfolio: Text?)
  | limit(NewLimit)
  | wait(Duration)

pub data NewLimit { order_id: Text, portfolio: Text, price: Price }

pub table Mistake | message: Str {
  not_text        | "the line isn't printable UTF-8"
  unknown_form    | "expected buy ID PORTFOLIO SYMBOL SHARES LIMIT, cancel ID [PORTFOLIO], limit ID PORTFOLIO PRICE or wait TIME"
  limit_form      | "expected limit ID PORTFOLIO PRICE"
  text_after_cr   | "a comment has more text after a CR, but only LF or CR LF ends a line"
  bad_shares      | "the shares must be a whole number above 0"
  odd_lot         | "the shares aren't a whole number of lots"
  bad_limit       | "the limit must be a price above 0 in whole cents, such as 38.50"
  bad_time        | "expected a time such as 250ms or 2s"
}

// Returns none for a blank line or a comment.
pub fn parse(line: [u8], lot_size: Count) -> Instruction? {
  text = line.utf8() else fail Mistake.not_text
  if text.is_blank() { return none }
  if text.trim().starts_with("#") {
    if text.trim().has('\r') { fail Mistake.text_after_cr }
    return none
  }

  words = text.words().list()
  if words.any(word => word.chars.any(c => c.is_unsafe_to_print())) { fail Mistake.not_text }

  match words {
    ["buy", id, portfolio, symbol, shares, limit] => :buy(Order {
      id,
      portfolio,
      stock: Stock { symbol: symbol.upper_ascii(), lot_size },
      lots: parse_lots(shares, lot_size),
      limit: parse_price(limit) else fail Mistake.bad_limit,
    })
    ["cancel", id] => :cancel(id, none)
    ["cancel", id, portfolio] => :cancel(id, portfolio)
    ["limit", order_id, portfolio, price] => :limit(NewLimit {
      order_id,
      portfolio,
      price: parse_price(price) else fail Mistake.bad_limit,
    })
    ["limit", ..] => fail Mistake.limit_form
    ["wait", pause] => :wait(parse_pause(pause))
    else => fail Mistake.unknown_form
  }
}

fn parse_lots(text: Str, lot_size: Count) -> Count {
  shares = text.to_int() else fail Mistake.bad_shares
  if shares <= 0 { fail Mistake.bad_shares }
  if shares % lot_size != 0 { fail Mistake.odd_lot }
  shares / lot_size
}

fn parse_price(text: Str) -> Price? { Price.of(try parse_decimal<Sgd>(text)) }

pub fn parse_decimal<D: Decimal>(text: Str) -> D? {
  if text.has('e') or text.has('E') { return none }  // D.read would take 3e4 as 30,000.
  D.read(text)
}

fn parse_pause(text: Str) -> Duration {
  pause = time.parse_duration(text) else fail Mistake.bad_time
  if pause < 0s { fail Mistake.bad_time }
  pause
}
