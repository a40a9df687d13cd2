// An adviser's order, and what has been bought for it so far.
part proofs/orders

pub type Sgd = Decimal(2)

// The price of one share.
pub type Price = Sgd where it > 0

pub type Count = Int where it >= 1

pub data Stock { symbol: Text, lot_size: Count }

pub data Order { id: Text, portfolio: Text, stock: Stock, lots: Count, limit: Price }

pub fn Order.shares(self) -> Int {
  proved require worth_of(self) <= Int.max_value()

  @lots * @stock.lot_size
}

// An order's worth is what it would cost at its limit, in cents.
pub spec fn worth_of(order: Order) -> Int {
  claim 1 <= order.lots <= ordered_shares(order) <= result

  order.limit.units * (order.lots * order.stock.lot_size)
}

pub spec fn worth_at(order: Order, limit: Price) -> Int {
  limit.units * (order.lots * order.stock.lot_size)
}

// Adds the order's worth to a total. It's none if that couldn't be counted.
pub fn plus_worth(total: Int, order: Order) -> Int? {
  claim if total >= 0 {
    if result is some(sum) {
      sum == total + worth_of(order)
    } else {
      total + worth_of(order) > Int.max_value()
    }
  }

  shares = try order.lots.checked_mul(order.stock.lot_size)
  total.checked_add(try shares.checked_mul(order.limit.units))
}

// What a total that includes the order would be, if the order had that limit.
pub fn recount_worth(total: Int, order: Order, limit: Price) -> Int? {
  proved require worth_of(order) <= total
  claim if result is some(sum) {
    sum == total - worth_of(order) + worth_at(order, limit)
  } else {
    total - worth_of(order) + worth_at(order, limit) > Int.max_value()
  }

  plus_worth(total - order.shares() * order.limit.units, Order { ..order, limit })
}

// An order, with the shares that it holds so far and what it pays for them.
pub type Holding {
  pub readonly order: Order,
  pub readonly filled_lots: Int = 0,
  pub readonly cost: Sgd = 0,
  // Its part of the broker's charges, which comes on top of the cost.
  pub readonly fee: Sgd = 0,
  // The highest price that has gone into its cost, even from another order's piece. The claim that
  // no piece was above its limit rests on this.
  pub readonly dearest: Sgd = 0,
}
  // Nobody gets more than they ordered.
  claim 0 <= @filled_lots <= @order.lots
  // Nobody's cost is more than their limit allows for the shares that they got.
  claim 0 <= @cost.units <= @order.limit.units * (@filled_lots * @order.stock.lot_size)
  // Nor has any piece above that limit gone into it.
  claim 0 <= @dearest <= @order.limit
  claim if @filled_lots == 0 { @dearest == 0 }
  // A fee is at most 100%, so the same bound keeps every total of fees countable.
  claim 0 <= @fee.units <= @order.limit.units * (@filled_lots * @order.stock.lot_size)
  claim worth_of(@order) <= Int.max_value()

pub spec fn ordered_shares(order: Order) -> Int { order.lots * order.stock.lot_size }

pub spec fn shares_of(holding: Holding) -> Int {
  holding.filled_lots * holding.order.stock.lot_size
}

// No piece in its cost was above this price, and neither its cost nor its fee is more than its
// shares at that.
pub spec fn is_within(holding: Holding, price: Price) -> Bool {
  most = price.units * shares_of(holding)
  holding.dearest <= price and holding.cost.units <= most and holding.fee.units <= most
}

pub spec fn is_same_but_for_limit(a: Holding, b: Holding) -> Bool {
  a.order == Order { ..b.order, limit: a.order.limit }
    and a.filled_lots == b.filled_lots
    and a.cost == b.cost
    and a.fee == b.fee
    and a.dearest == b.dearest
}

pub spec fn lots_in(holdings: [Holding]) -> Int { holdings.sum(holding => holding.order.lots) }

// The lots of those that have all their shares.
pub spec fn completed_in(holdings: [Holding]) -> Int {
  holdings.sum(holding => if holding.filled_lots == holding.order.lots {
    holding.order.lots
  } else {
    0
  })
}

pub spec fn shares_in(holdings: [Holding]) -> Int { holdings.sum(holding => shares_of(holding)) }

pub spec fn cents_in(holdings: [Holding]) -> Int { holdings.sum(holding => holding.cost.units) }

pub spec fn fees_in(holdings: [Holding]) -> Int { holdings.sum(holding => holding.fee.units) }

pub spec fn worth_in(holdings: [Holding]) -> Int {
  holdings.sum(holding => worth_of(holding.order))
}

pub spec fn copies_in(holdings: [Holding], order: Order) -> Int {
  holdings.count(holding => holding.order == order)
}

pub spec fn count_with_id(holdings: [Holding], id: Str) -> Int {
  holdings.count(holding => holding.order.id == id)
}

pub type Outcome = filled | expired | canceled

pub data Finished { holding: Holding, outcome: Outcome }

pub fn Holding.new(take order: Order) -> Holding {
  proved require worth_of(order) <= Int.max_value()

  Holding { order }
}

pub fn Holding.unfilled_lots(self) -> Int { @order.lots - @filled_lots }

pub fn Holding.filled_shares(self) -> Int { @filled_lots * @order.stock.lot_size }

pub fn Holding.unfilled_shares(self) -> Int { @unfilled_lots() * @order.stock.lot_size }

pub fn Holding.set_limit(edit self, limit: Price) {
  proved require is_within(self, limit) and worth_at(@order, limit) <= Int.max_value()
  claim @order.limit == limit and is_same_but_for_limit(self, old self)

  @order.limit = limit
}

// Each piece is checked here by itself, so a cheap one can't hide one that's over the limit.
pub fn Holding.add(edit self, lots: Int, price: Price) {
  proved require price <= @order.limit
  proved require 0 <= lots <= @order.lots - @filled_lots
  claim @order == old @order and @filled_lots == old @filled_lots + lots and @fee == old @fee
  claim @cost.units == (old @cost).units + price.units * (lots * @order.stock.lot_size)
  claim @dearest == if lots > 0 { max(old @dearest, price) } else { old @dearest }

  if lots > 0 { @dearest = max(@dearest, price) }
  @filled_lots += lots
  @cost += price * (lots * @order.stock.lot_size)
}

// `dearest` is the highest price in the average that the cost comes from.
pub fn Holding.reprice(edit self, cost: Sgd, fee: Sgd, dearest: Sgd) {
  proved require 0 <= cost.units <= @order.limit.units * shares_of(self)
  proved require 0 <= fee.units <= @order.limit.units * shares_of(self)
  proved require 0 <= dearest <= @order.limit
  claim @order == old @order and @filled_lots == old @filled_lots and @cost == cost and @fee == fee
  claim @dearest == if @filled_lots > 0 { dearest } else { 0 }

  @cost = cost
  @fee = fee
  if @filled_lots > 0 { @dearest = dearest }
}
