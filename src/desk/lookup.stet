// Finding the order that a cancellation or a new limit names.
part of desk

// Where an open order is: the position of its batch or its block, and its place in that.
type Spot = waiting(at: Int, place: Int) | sent(at: Int, place: Int)

// Returns none if the order is finished. If a portfolio is named, the order has to be its own.
fn Desk.locate(self, order_id: Str, portfolio: Str?) -> Spot? {
  claim succeeds
    == (@listings.get(order_id) is some(listing)
      and (portfolio is none or portfolio == listing.portfolio))
  claim if succeeds { (result is none) == (@finished_count(order_id) > 0) }
  claim if succeeds and result is some(spot) {
    @has_spot(spot) and @holding_at(spot).order.id == order_id
  }

  proof is_in_one_place(self, order_id)
  proof sent_count_is_exact(@blocks, order_id)
  proof waiting_count_is_exact(@batches, order_id)
  listing = @listings.get(order_id) else fail Refusal.unknown_id
  if portfolio is some(named) and named != listing.portfolio { fail Refusal.wrong_portfolio }

  for at, block in @blocks {
    invariant every earlier in @blocks[..at] { count_with_id(earlier.members, order_id) == 0 }

    if block.ticket.stock.symbol == listing.symbol
        and find_order(block.members, order_id) is some(place) {
      return :sent(at, place)
    }
  }

  for at, batch in @batches {
    invariant every earlier in @batches[..at] { count_with_id(earlier.members, order_id) == 0 }

    if batch.stock.symbol == listing.symbol and find_order(batch.members, order_id) is some(place) {
      return :waiting(at, place)
    }
  }

  none
}

fn find_order(members: [Holding], order_id: Str) -> Int? {
  members.find_where(member => member.order.id == order_id)
}

fn Desk.holding_at(self, spot: Spot) -> read Holding {
  proved require @has_spot(spot)

  match spot {
    :waiting(at, place) => @batches[at].members[place]
    :sent(at, place) => @blocks[at].members[place]
  }
}
