// A block that has been sent to the broker, and how each of its fills reaches the orders in it.
part proofs/block

import ./orders {
  Count, Holding, Order, Price, Sgd, Stock, cents_in, completed_in, copies_in, count_with_id,
  fees_in, is_same_but_for_limit, is_within, lots_in, shares_in, shares_of, worth_at, worth_in,
}
import ./pricing { Pricing, is_priced, is_total_of }
import ./split { Part, Split, is_fair }

pub type BlockId = distinct Int

// All that the broker is told about a block. `first_id` is the block that its orders were first
// sent in, whose expiry it keeps. That's its own id, unless it carries remainders.
pub data Ticket { id: BlockId, first_id: BlockId, stock: Stock, lots: Count, limit: Price }

// What remainders bring with them from their trade's earlier blocks.
pub data History {
  // The block that they were first sent in.
  first_id: BlockId,
  // The limit of their latest block.
  limit: Price,
  // The lots of the trade's orders that have ended with all their shares.
  completed_lots: Int,
}

pub spec fn completed_before(history: History?) -> Int { history?.completed_lots else 0 }

// One piece of a block, as the broker bought it.
pub data Fill { lots: Count, price: Price }

// Why the broker stopped working on a block.
pub type Ending = filled | expired | canceled

// What one order got from one fill.
pub data Allocation { order_id: Text, shares: Int }

// A fill that the ticket doesn't allow. No division of it could keep every rule.
pub type BadFill = over_limit | too_many_lots

pub type Block {
  pub readonly ticket: Ticket,
  pub readonly members: List<Holding>,
  // Only remainders have one. It's as their batch had it.
  pub readonly history: History?,
  // It has one part for each member, in the same order, and then one for any completed lots.
  pub readonly split: Split,
}
  // Any price that the broker may pay is within every member's own limit.
  claim every member in @members {
    @ticket.limit <= member.order.limit and member.order.stock == @ticket.stock
  }
  // So is all that they've bought so far, which makes it safe to average.
  claim every member in @members { is_within(member, @ticket.limit) }
  // Their fees are for earlier blocks, as this one is charged only when it closes.
  claim fees_in(@members)
    <= @ticket.limit.units
      * ((@split.carried - completed_before(@history)) * @ticket.stock.lot_size)
  // The split goes by each member's full size and all that it has bought, in any block.
  claim are_parts_for(@split.parts, @members, completed_before(@history))
  claim @split.wanted - @split.carried == @ticket.lots
  claim 0 <= completed_before(@history) <= @split.carried
  claim @ticket.first_id == (@history?.first_id else @ticket.id)
  // A block that's sent for the first time keeps the split's one-lot bound.
  claim if @ticket.first_id == @ticket.id { @split.carried == 0 }

spec fn are_parts_for(parts: [Part], members: [Holding], completed_lots: Int) -> Bool {
  parts.size == members.size + Int(completed_lots > 0)
    and (every part in parts[members.size..] {
      part.wanted == completed_lots and part.given == completed_lots
    })
    and every at, member in members {
      parts[at].wanted == member.order.lots and parts[at].given == member.filled_lots
    }
}

pub spec fn can_form_block(stock: Stock, members: [Holding]) -> Bool {
  members.size > 0 and every member in members {
    member.order.stock == stock
      and member.filled_lots < member.order.lots
      and every other in members { is_within(member, other.order.limit) }
  }
}

// Each allocation names its order and the shares that it gained, and the order pays the piece's
// price for just those shares.
pub spec fn has_paid_as_allocated(
  before: [Holding],
  after: [Holding],
  price: Price,
  allocations: [Allocation],
) -> Bool {
  after.size == before.size and allocations.size == before.size and every at, part in allocations {
    after[at].order == before[at].order
      and part.order_id == before[at].order.id
      and part.shares >= 0
      and shares_of(after[at]) == shares_of(before[at]) + part.shares
      and after[at].cost.units == before[at].cost.units + price.units * part.shares
      and after[at].fee == before[at].fee
      and after[at].dearest
        == if part.shares > 0 { max(before[at].dearest, price) } else { before[at].dearest }
  }
}

// A member's exact share is its part of all that the members and the trade's completed orders
// ordered, times all that they've bought, in any block. It gets no lot once it has that, and isn't
// lifted above it while another is a whole lot short.
pub spec fn is_divided_fairly(before: [Holding], after: [Holding], completed_lots: Int) -> Bool {
  ordered = lots_in(after) + completed_lots
  bought = after.sum(member => member.filled_lots) + completed_lots
  is_anyone_a_lot_short = any member in after {
    (member.filled_lots + 1) * ordered <= member.order.lots * bought
  }

  after.size == before.size and every at, member in after {
    if member.filled_lots > before[at].filled_lots {
      (member.filled_lots - 1) * ordered < member.order.lots * bought
        and not (is_anyone_a_lot_short
          and member.filled_lots * ordered > member.order.lots * bought)
    }
  }
}

// Asks for all that the members still need, at the lowest of their limits.
pub fn Block.new(
  id: BlockId,
  take stock: Stock,
  take members: List<Holding>,
  history: History? = none,
) -> Block {
  proved require can_form_block(stock, members) and worth_in(members) <= Int.max_value()
  proved require 0 <= completed_before(history) <= Int.max_value() - lots_in(members)
  proved require history?.first_id != id
  proved require history is not none or every member in members { member.filled_lots == 0 }
  claim result.ticket.lots * result.ticket.stock.lot_size <= worth_in(result.members)
  claim result.members == old members and result.split.given == result.split.carried
  claim result.ticket.id == id and result.history == history
  claim any member in result.members { member.order.limit == result.ticket.limit }

  proof needs_no_more_than_its_worth(members, stock.lot_size)
  strictest = members.min_by(member => member.order.limit) else panic("a block has a member")
  limit = strictest.order.limit
  proof totals_are_within(members, limit, stock.lot_size)
  parts = parts_for(members, history)
  proof parts_add_up(parts, members, completed_before(history))
  split = Split.new(parts)
  first_id = history?.first_id else id
  Block {
    ticket: Ticket { id, first_id, stock, lots: split.wanted - split.given, limit },
    members,
    history,
    split,
  }
}

// The trade's completed orders have left, but they still count toward the members' exact shares.
// Otherwise sending remainders again would change who gets a piece's lots. So one last part stands
// for all of them.
fn parts_for(members: [Holding], history: History?) -> List<Part> {
  claim are_parts_for(result, members, completed_before(history))

  var parts = members.map(member => Part { wanted: member.order.lots, given: member.filled_lots })
  if history is some(History { completed_lots, .. }) and completed_lots > 0 {
    parts.push(Part { wanted: completed_lots, given: completed_lots })
  }

  parts
}

pub fn Block.unfilled_lots(self) -> Int { @split.wanted - @split.given }

// What its remainders would take with them, if the block were to close now.
pub fn Block.history_at_close(self) -> History {
  claim result.first_id == @ticket.first_id and result.limit == @ticket.limit
  claim result.completed_lots == completed_before(@history) + completed_in(@members)
  spec all_lots = completed_before(@history) + lots_in(@members)
  claim 0 <= result.completed_lots <= all_lots <= Int.max_value()

  proof parts_add_up(@split.parts, @members, completed_before(@history))
  proof orders.completed_are_among_them(@members)
  prove 0 <= completed_in(@members) <= Int.max_value()
  var completed_lots =
    @members.sum(member => if member.unfilled_lots() == 0 { member.order.lots } else { 0 })
  if @history is some(earlier) { completed_lots += earlier.completed_lots }
  History { first_id: @ticket.first_id, limit: @ticket.limit, completed_lots }
}

// The ticket stays as it was sent, so no member's limit can go below it.
pub fn Block.set_limit(edit self, place: Int, limit: Price) {
  proved require 0 <= place < @members.size and limit >= @ticket.limit
  proved require worth_at(@members[place].order, limit) <= Int.max_value()
  claim @ticket == old @ticket and @members == (old @members).with_item_at(place, @members[place])
  claim @members[place].order.limit == limit and @history == old @history
  claim is_same_but_for_limit(@members[place], (old @members)[place])

  @members[place].set_limit(limit)
}

// Some of them still need shares, and none of those is held to that limit.
pub spec fn would_go_out_higher(members: [Holding], limit: Price) -> Bool {
  (any member in members { member.filled_lots < member.order.lots }) and every member in members {
    member.filled_lots == member.order.lots or member.order.limit > limit
  }
}

// Whether the remainders would now be sent at a higher limit than the block's.
pub fn Block.is_outdated(self) -> Bool {
  claim result == would_go_out_higher(@members, @ticket.limit)

  @members.all(member => member.unfilled_lots() == 0 or member.order.limit > @ticket.limit)
    and @members.any(member => member.unfilled_lots() > 0)
}

// Divides a fill among the members, and returns what each one got, in their order.
pub fn Block.allocate(edit self, fill: Fill) -> List<Allocation> {
  claim fails == (fill.price > (old @ticket).limit or fill.lots > (old self).unfilled_lots())
  claim if fails { self == old self }

  // The members are those that it was sent with.
  claim @ticket == old @ticket and @members.size == (old @members).size
  claim @history == old @history
  claim every at, member in @members { member.order == (old @members)[at].order }

  claim every order: Order { copies_in(@members, order) == copies_in(old @members, order) }
  claim every id: Text {
    count_with_id(@members, id) == count_with_id(old @members, id)
  }

  claim worth_in(@members) == worth_in(old @members) and fees_in(@members) == fees_in(old @members)

  claim if succeeds {
    has_paid_as_allocated(old @members, @members, fill.price, result)
  }

  claim if succeeds {
    is_divided_fairly(old @members, @members, completed_before(@history))
  }

  // Together they gain exactly the fill.
  claim if succeeds {
    shares_in(@members) == shares_in(old @members) + fill.lots * @ticket.stock.lot_size
  }

  claim if succeeds {
    cents_in(@members)
      == cents_in(old @members) + fill.price.units * (fill.lots * @ticket.stock.lot_size)
  }

  claim if succeeds { @split.given == (old @split).given + fill.lots }

  if fill.price > @ticket.limit { fail BadFill.over_limit }
  if fill.lots > @unfilled_lots() { fail BadFill.too_many_lots }

  // A part after the members' stands for completed orders. It's full, so it gains nothing.
  gains = @split.divide(fill.lots)
  allocations = add_gains(edit @members, gains[..@members.size], fill.price, @ticket.stock.lot_size)
  prove every at, member in @members { is_within(member, @ticket.limit) } by {
    piece_is_within((old @members)[at], member, fill.price, @ticket.limit)
  }

  proof members_are_treated_as_their_parts(
    old @split,
    @split,
    old @members,
    @members,
    completed_before(@history),
  )
  allocations
}

fn add_gains(
  edit members: List<Holding>,
  gains: [Int],
  price: Price,
  lot_size: Count,
) -> List<Allocation> {
  proved require members.size == gains.size
  proved require every at, member in members {
    member.order.stock.lot_size == lot_size
      and price <= member.order.limit
      and 0 <= gains[at] <= member.order.lots - member.filled_lots
  }

  claim members.size == gains.size
  claim every at, member in members { has_gained((old members)[at], member, gains[at]) }
  claim has_paid_as_allocated(old members, members, price, result)
  claim shares_in(members) == shares_in(old members) + gains.sum() * lot_size
  claim cents_in(members) == cents_in(old members) + price.units * (gains.sum() * lot_size)
  claim fees_in(members) == fees_in(old members)

  var allocations = List<Allocation>()
  for at, lots in gains {
    invariant shares_in(members) == shares_in(old members) + gains[..at].sum() * lot_size
    invariant cents_in(members)
      == cents_in(old members) + price.units * (gains[..at].sum() * lot_size)

    members[at].add(lots, price)
    allocations.push(Allocation { order_id: members[at].order.id, shares: lots * lot_size })
  }

  allocations
}

spec fn has_gained(before: Holding, after: Holding, lots: Int) -> Bool {
  after.order == before.order and after.filled_lots == before.filled_lots + lots
}

// It's no more than what this block bought would have cost at its limit.
pub spec fn may_be_charged(block: Block, amount: Sgd) -> Bool {
  shares = (block.split.given - block.split.carried) * block.ticket.stock.lot_size
  0 <= amount.units <= block.ticket.limit.units * shares
}

pub fn Block.allows_charge(self, amount: Sgd) -> Bool {
  proved require worth_in(@members) <= Int.max_value()
  claim result == may_be_charged(self, amount)

  proof holds_no_more_than_its_worth(self)
  shares = (@split.given - @split.carried) * @ticket.stock.lot_size
  0 <= amount <= @ticket.limit * shares
}

// Divides the members' costs again by the shares that each holds, and then their fees with the
// broker's new charge. Returns the members, and what was divided.
pub fn Block.close(take self, new_charge: Sgd) -> (List<Holding>, Pricing) {
  proved require worth_in(@members) <= Int.max_value() and may_be_charged(self, new_charge)
  claim is_total_of(result.1, old @members, new_charge) and is_total_of(result.1, result.0, 0)
  claim every member in result.0 { is_priced(member, result.1) }
  claim every member in result.0 { is_within(member, (old @ticket).limit) }
  claim have_same_shares(old @members, result.0)
  claim every member in result.0 { has_dearest_of(member, old @members) }

  proof holds_no_more_than_its_worth(self)
  totals = Pricing.new(@members, new_charge)
  spec limit = @ticket.limit
  var members = @members
  if totals.shares == 0 { return (members, totals) }

  costs = pricing.divide(totals.cost, members)
  fees = pricing.divide(totals.fee, members)
  dearest = members.map(member => member.dearest).max() else panic("a block has a member")
  prove 0 <= dearest <= limit and every member in members { member.dearest <= dearest }
  prove every at, member in members {
    0 <= costs[at].units <= limit.units * shares_of(member)
      and 0 <= fees[at].units <= limit.units * shares_of(member)
  } by {
    part_is_within(costs[at].units, totals.cost.units, shares_of(member), totals.shares, limit)
    part_is_within(fees[at].units, totals.fee.units, shares_of(member), totals.shares, limit)
  }

  for at, cost in costs {
    invariant have_same_shares(old @members, members)
    invariant every done in 0..at {
      members[done].cost == costs[done]
        and members[done].fee == fees[done]
        and members[done].dearest == if members[done].filled_lots > 0 { dearest } else { 0 }
    }

    invariant cents_in(members[..at]) == costs[..at].sum(part => part.units)
    invariant fees_in(members[..at]) == fees[..at].sum(part => part.units)

    members[at].reprice(cost, fees[at], dearest)
  }

  // Without this, the proof needs a long search.
  prove every at, member in members { is_priced(member, totals) } by {
    prove shares_of(member) == shares_of((old @members)[at])
    prove member.cost == costs[at] and member.fee == fees[at]
    unfold is_priced(member, totals)
  }

  proof totals_are_the_same(old @members, members)
  (members, totals)
}

// If it has shares, it counts every piece that any of the members did.
pub spec fn has_dearest_of(holding: Holding, members: [Holding]) -> Bool {
  holding.filled_lots == 0 or every member in members { member.dearest <= holding.dearest }
}

pub spec fn have_same_shares(before: [Holding], after: [Holding]) -> Bool {
  after.size == before.size and every at, member in after { has_gained(before[at], member, 0) }
}
