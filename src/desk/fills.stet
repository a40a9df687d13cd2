// What the broker's reports do to a block: each fill, and then its closing.
part of desk

// The broker named a block that it doesn't have.
pub data UnknownBlock {}

// A charge that's negative, or more than the block could have spent.
pub data BadCharge {}

pub fn Desk.record_fill(edit self, id: BlockId, fill: Fill) -> List<Allocation> {
  // A fill reaches only the block that it names, and the broker's totals grow by just that fill.
  claim @batches == old @batches
    and @finished == old @finished
    and @blocks.size == (old @blocks).size
  claim every place, block in old @blocks { block.ticket.id == id or @blocks[place] == block }
  claim if succeeds {
    any place, block in old @blocks {
      block.ticket.id == id
        and @broker_shares == old @broker_shares + fill.lots * block.ticket.stock.lot_size
        and has_paid_as_allocated(block.members, @blocks[place].members, fill.price, result)
        and is_divided_fairly(
          block.members,
          @blocks[place].members,
          completed_before(block.history),
        )
        and @blocks[place].ticket == block.ticket
        and @blocks[place].history == block.history
        and @blocks[place].split.given == block.split.given + fill.lots
    }
  }

  // Any fill that the block's ticket allows is taken, and any other changes nothing.
  claim succeeds == any block in old @blocks {
    block.ticket.id == id
      and fill.price <= block.ticket.limit
      and block.split.given - block.split.carried + fill.lots <= block.ticket.lots
  }

  claim if fails { identical(self, old self) }

  claim @broker_cost.units
    == (old @broker_cost).units + fill.price.units * (@broker_shares - old @broker_shares)
  claim every one: Order { @copies(one) == (old self).copies(one) }

  claim @broker_shares >= old @broker_shares >= 0

  proof totals_fit(self)
  at = @find_block(id)
  allocations = @blocks[at].allocate(fill)
  proof batches_are_within_their_worth(@batches)
  proof blocks_are_within_their_worth(@blocks)
  proof orders.results_are_within_their_worth(@finished)
  shares = fill.lots * @blocks[at].ticket.stock.lot_size
  @broker_shares += shares
  @broker_cost += fill.price * shares
  allocations
}

// The broker will fill no more of this block, so its orders are priced. Any that aren't finished go
// to the front of the line, so they get the room that it leaves.
pub fn Desk.close_block(edit self, id: BlockId, ending: Ending, charge: Sgd) -> Pricing {
  claim succeeds
    == any block in old @blocks { block.ticket.id == id and may_be_charged(block, charge) }
  claim if succeeds {
    every open in @blocks { (old @blocks).has(open) and open.ticket.id != id }
  }

  claim every open in old @blocks { open.ticket.id == id or @blocks.has(open) }
  claim if fails { identical(self, old self) }
  claim if succeeds {
    result.cost >= 0 and @broker_fees.units == (old @broker_fees).units + charge.units
  }

  // Its orders' totals are divided. Each has its part of them, whether it ends or goes on.
  claim every closed in old @blocks {
    if succeeds and closed.ticket.id == id { is_total_of(result, closed.members, charge) }
  }

  claim if succeeds {
    every done in @finished[(old @finished).size..] { is_priced(done.holding, result) }
  }

  claim if succeeds and @batches != old @batches {
    @batches.size > 0
      and @batches[1..] == old @batches
      and every member in @batches[0].members { is_priced(member, result) }
  }

  // A canceled order ends with its block, and so does every order unless the block was canceled.
  claim every closed in old @blocks {
    if succeeds and closed.ticket.id == id {
      every member in closed.members {
        if @canceling.has(member.order.id) or ending is not :canceled {
          @finished_count(member.order.id) == 1
        }
      }
    }
  }

  // No order ends or goes on but the block's own. Each has the shares that it had there, and
  // remembers the dearest piece in their average.
  claim every closed in old @blocks {
    if closed.ticket.id == id {
      every done in @finished[(old @finished).size..] { came_from(done.holding, closed) }
    }
  }

  claim every closed in old @blocks {
    if closed.ticket.id == id and @batches.size > (old @batches).size {
      every member in @batches[0].members { came_from(member, closed) }
    }
  }

  // The remainders remember its limit. Its filled orders count toward their exact shares, with
  // those of earlier blocks.
  claim every closed in old @blocks {
    if closed.ticket.id == id and @batches.size > (old @batches).size {
      @batches[0].history is some(history)
        and history.limit == closed.ticket.limit
        and history.completed_lots
          == completed_before(closed.history) + completed_in(closed.members)
    }
  }

  // Each is called filled if it is, and otherwise canceled if its adviser asked.
  claim every done in @finished[(old @finished).size..] { is_truthful(done, @canceling) }

  // Canceling a block ends no order but those that are filled, or whose own adviser asked.
  claim if ending is :canceled {
    every done in @finished[(old @finished).size..] { may_end_early(done.holding, old @canceling) }
  }

  claim every one: Order { @copies(one) == (old self).copies(one) }

  proof totals_fit(self)
  at = @find_block(id)
  if not @blocks[at].allows_charge(charge) { fail BadCharge {} }

  block = @blocks.remove(at)
  stock = copy block.ticket.stock
  history = block.history_at_close()
  (members, totals) = block.close(charge)
  (ended, survivors) = sort_out(members, @canceling, ending)
  proof totals_are_the_same((old @blocks)[at].members, members)
  proof closing_is_accounted_for(old self, at, ending, charge, members, totals, ended, survivors)

  @broker_fees += charge
  spec newly_ended = ended
  @finished.append(ended)
  prove identical(@finished[(old @finished).size..], newly_ended)
  if survivors.size > 0 {
    @batches.insert(0, Batch { stock, due: 0s, members: survivors, history })
  }

  totals
}

// Separates a closed block's members into those that end with it and those that go on.
fn sort_out(
  members: [Holding],
  canceling: Set<Text>,
  ending: Ending,
) -> (List<Finished>, List<Holding>) {
  claim is_sorted_out(members, canceling, ending, result.0, result.1)

  var ended = List<Finished>(), survivors = List<Holding>()
  for at, holding in members {
    invariant is_sorted_out(members[..at], canceling, ending, ended, survivors)

    if outcome_of(holding, canceling.has(holding.order.id), ending) is some(outcome) {
      ended.push(Finished { holding, outcome })
    } else {
      survivors.push(holding)
    }
  }

  (ended, survivors)
}

// It's none if the order goes on, because its block was canceled for somebody else.
fn outcome_of(holding: Holding, is_canceling: Bool, ending: Ending) -> Outcome? {
  if holding.unfilled_lots() == 0 { return :filled }
  if is_canceling { return :canceled }
  if ending is :canceled { none } else { :expired }
}

fn Desk.find_block(self, id: BlockId) -> Int {
  claim if succeeds {
    0 <= result < @blocks.size and @blocks[result].ticket.id == id
  }

  @blocks.find_where(block => block.ticket.id == id) else fail UnknownBlock {}
}
