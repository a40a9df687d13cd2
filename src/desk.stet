// The dealing desk: every order of the run, from its arrival to its end. It uses no ports, so the
// worker tells it the time and carries its answers to the broker.
//
// An order is in exactly one place, and moves from a batch to a block to the finished list. The
// broker can only cancel a whole block, so the orders that are still wanted then move back to a
// batch.
//
// This file has the desk and what always holds of it. Each thing that it does has a part in desk/.
part desk/sending, desk/fills, desk/lookup, desk/canceling, desk/limits, desk/specs, proofs/desk

import ./batch { Band, Batch }
import ./block {
  Allocation, Block, BlockId, Ending, Fill, Ticket, can_form_block, completed_before,
  has_dearest_of, has_paid_as_allocated, is_divided_fairly, may_be_charged, totals_are_the_same,
  would_go_out_higher,
}
import ./orders {
  Count, Finished, Holding, Order, Outcome, Price, Sgd, cents_in, completed_in, copies_in,
  count_with_id, fees_in, is_same_but_for_limit, is_within, lots_in, shares_in, shares_of, worth_at,
  worth_in, worth_of,
}
import ./pricing { Pricing, is_priced, is_total_of }

pub data Policy { gather_time: Duration, band: Band, max_blocks: Count }

pub table Refusal | message: Str {
  duplicate_id    | "an earlier order has that id"
  too_large       | "the run's orders would be worth too much to count in cents"
  unknown_id      | "no order has that id"
  wrong_portfolio | "that order belongs to another portfolio"
  below_block     | "that's below the limit of the order's block, which the broker may still fill"
  below_last      | "that's below the limit of the block that the order was last sent in"
}

// What's needed to find an order by its id, and to say whose it is.
data Listing { symbol: Text, portfolio: Text }

pub type Desk {
  pub readonly policy: Policy,
  // They wait here in the order that they'll be sent.
  pub readonly batches: List<Batch> = [],
  pub readonly blocks: List<Block> = [],
  pub readonly finished: List<Finished> = [],
  // What the broker has reported, added up before any of it is divided.
  pub readonly broker_shares: Int = 0,
  pub readonly broker_cost: Sgd = 0,
  pub readonly broker_fees: Sgd = 0,
  // The ids of orders that were canceled while they were at the broker.
  pub readonly canceling: Set<Text> = Set(),
  // Each accepted order, by its id.
  listings: Map<Text, Listing> = Map(),
  last_block_id: Size = 0,
  // The worth of every accepted order, finished or not.
  total_worth: Int = 0,
}
  // The orders' shares and cents add up to exactly what the broker filled.
  claim @broker_shares
    == @batches.sum(batch => shares_in(batch.members))
      + @blocks.sum(block => shares_in(block.members))
      + @finished.sum(done => shares_of(done.holding))
  claim @broker_cost.units
    == @batches.sum(batch => cents_in(batch.members))
      + @blocks.sum(block => cents_in(block.members))
      + @finished.sum(done => done.holding.cost.units)
  // Their fees add up to exactly what it charged.
  claim @broker_fees.units
    == @batches.sum(batch => fees_in(batch.members))
      + @blocks.sum(block => fees_in(block.members))
      + @finished.sum(done => done.holding.fee.units)
  claim every method except [close_block] { @broker_fees == old @broker_fees }
  // As this fits in an Int, so does every total of cents, shares or lots.
  claim @total_worth
    == @batches.sum(batch => worth_in(batch.members))
      + @blocks.sum(block => worth_in(block.members))
      + @finished.sum(done => worth_of(done.holding.order))
  // The broker never has more blocks than it can handle.
  claim @blocks.size <= @policy.max_blocks
  claim every batch in @batches { can_form_block(batch.stock, batch.members) }
  // Only remainders have bought anything, and their first block has been sent.
  claim every batch in @batches {
    if batch.history is some(history) {
      Int(history.first_id) <= @last_block_id
        and 0 <= history.completed_lots <= Int.max_value() - lots_in(batch.members)
    } else {
      every member in batch.members { member.filled_lots == 0 }
    }
  }
  // The limits of a trade's blocks never go down, as no remainder's is below its latest block's.
  // Nothing that they've bought is above that.
  claim every batch in @batches {
    if batch.history is some(history) {
      every member in batch.members {
        member.order.limit >= history.limit and is_within(member, history.limit)
      }
    }
  }
  // Each accepted id names one order, which is in one place.
  claim every id: Text {
    @waiting_count(id) + @sent_count(id) + @finished_count(id)
      == if @listings.has(id) { 1 } else { 0 }
  }
  claim every batch in @batches { are_listed(batch.members, @listings) }
  claim every block in @blocks { are_listed(block.members, @listings) }
  claim every order: Order {
    if @copies(order) > 0 { @listings.get(order.id)?.portfolio == order.portfolio }
  }
  // A cancellation is never forgotten, and its order never waits to be sent again.
  claim every method {
    every id in old @canceling { @canceling.has(id) }
  }
  claim every method except [cancel, cancel_all] { @canceling == old @canceling }
  claim every id in @canceling { @listings.has(id) and @waiting_count(id) == 0 }
  // Each block has a higher id than all before it, so a fill can't reach a later block's orders.
  claim every block in @blocks {
    Int(block.ticket.first_id) <= Int(block.ticket.id) <= @last_block_id
  }
  claim every second in 0..@blocks.size {
    every first in 0..second { @blocks[first].ticket.id < @blocks[second].ticket.id }
  }
  claim every method { @last_block_id >= old @last_block_id }
  // Until it ends, an order that has been sent keeps its first block, and so that block's expiry.
  claim every method {
    every first_id: BlockId {
      every id: Text {
        (old self).first_sent_count(first_id, id)
          <= @first_sent_count(first_id, id) + @finished_count(id) - (old self).finished_count(id)
      }
    }
  }
  // No other order ever joins them.
  claim every method {
    every first_id: BlockId {
      every id: Text {
        Int(first_id) > old @last_block_id
          or @first_sent_count(first_id, id) <= (old self).first_sent_count(first_id, id)
      }
    }
  }
  // Remainders keep the history that their block's closing gave them.
  claim every method except [close_block] {
    every batch in @batches {
      batch.history is none or any was in old @batches { was.history == batch.history }
    }
  }
  claim every method { @policy == old @policy }
  // A result is final.
  claim every method { (old @finished).is_prefix_of(@finished) }
  // An order ends only when it's canceled or a block closes.
  claim every method except [cancel, cancel_all, close_block] { @finished == old @finished }
  // Only a fill changes an order's shares, and only that or its block's closing what it pays. The
  // last two claim that they change one limit, and nothing else.
  claim every method except [submit, record_fill, close_block, change_limit, set_limit] {
    every one: Holding { @exact_copies(one) == (old self).exact_copies(one) }
  }

pub fn Desk.new(policy: Policy) -> Desk { Desk { policy } }

pub fn Desk.is_idle(self) -> Bool { @batches.is_empty() and @blocks.is_empty() }
