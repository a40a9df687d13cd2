// Why a block's size can be counted, why what's fair for its split is fair for its members, and
// why an average is within every member's limit.
part of block

proof fn needs_no_more_than_its_worth(members: [Holding], lot_size: Count) {
  require every member in members { member.order.stock.lot_size == lot_size }

  spec lots = members.sum(member => member.order.lots)
  claim 0 <= lots <= lots * lot_size <= worth_in(members)

  if members.size > 0 {
    needs_no_more_than_its_worth(members[..members.size - 1], lot_size)
  }
}

proof fn members_are_treated_as_their_parts(
  old_split: Split,
  new_split: Split,
  before: [Holding],
  after: [Holding],
  completed_lots: Int,
) {
  require are_parts_for(old_split.parts, before, completed_lots), completed_lots >= 0
  require are_parts_for(new_split.parts, after, completed_lots)
  require is_fair(old_split.parts, new_split.parts, new_split.given, new_split.wanted)
  claim is_divided_fairly(before, after, completed_lots)

  parts_add_up(new_split.parts, after, completed_lots)
}

proof fn parts_add_up(parts: [Part], members: [Holding], completed_lots: Int) {
  require are_parts_for(parts, members, completed_lots), completed_lots >= 0
  claim parts.sum(part => part.wanted) == lots_in(members) + completed_lots
  claim parts.sum(part => part.given) == members.sum(member => member.filled_lots) + completed_lots
}

proof fn totals_are_within(members: [Holding], limit: Price, lot_size: Count) {
  require every member in members {
    is_within(member, limit)
      and limit <= member.order.limit
      and member.order.stock.lot_size == lot_size
  }

  spec most = limit.units * shares_in(members)
  claim shares_in(members) == members.sum(member => member.filled_lots) * lot_size
  claim 0 <= cents_in(members) <= most and 0 <= fees_in(members) <= most
  claim 0 <= shares_in(members) <= most <= worth_in(members)

  if members.size > 0 {
    totals_are_within(members[..members.size - 1], limit, lot_size)
  }
}

proof fn holds_no_more_than_its_worth(block: Block) {
  spec shares = shares_in(block.members)
  claim shares
    == (block.split.given - completed_before(block.history)) * block.ticket.stock.lot_size
  claim 0 <= cents_in(block.members) <= block.ticket.limit.units * shares <= worth_in(block.members)

  parts_add_up(block.split.parts, block.members, completed_before(block.history))
  totals_are_within(block.members, block.ticket.limit, block.ticket.stock.lot_size)
}

proof fn piece_is_within(before: Holding, after: Holding, price: Price, limit: Price) {
  spec gain = shares_of(after) - shares_of(before)

  require is_within(before, limit), price <= limit, gain >= 0
  require after.cost.units == before.cost.units + price.units * gain, after.fee == before.fee
  require after.dearest <= max(before.dearest, price)

  claim is_within(after, limit)
}

proof fn part_is_within(part: Int, amount: Int, shares: Int, all_shares: Int, limit: Price) {
  require pricing.is_part(part, amount, shares, all_shares), shares >= 0, all_shares > 0
  require 0 <= amount <= limit.units * all_shares
  claim 0 <= part <= limit.units * shares
}

pub proof fn totals_are_the_same(before: [Holding], after: [Holding]) {
  require have_same_shares(before, after)
  claim shares_in(after) == shares_in(before) and worth_in(after) == worth_in(before)
  claim lots_in(after) == lots_in(before) and completed_in(after) == completed_in(before)
  claim every order: Order { copies_in(after, order) == copies_in(before, order) }
  claim every id: Text { count_with_id(after, id) == count_with_id(before, id) }

  if after.size > 0 {
    totals_are_the_same(before[..before.size - 1], after[..after.size - 1])
  }
}
