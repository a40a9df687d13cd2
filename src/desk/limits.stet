// Giving an open order a new limit.
part of desk

// With `ask_broker` the limit has changed too, and that block has to be canceled.
pub type LimitChange = changed | ask_broker(BlockId) | too_late | being_canceled

// Gives an open order a new limit. Once it has been sent, that can't be below its latest block's.
// The order has to share in all that the block buys, and the others are sent again with it.
pub fn Desk.change_limit(
  edit self,
  order_id: Str,
  portfolio: Str,
  limit: Price,
  now: Duration,
) -> LimitChange {
  spec is_owner = (old @listings).get(order_id)?.portfolio == portfolio
  spec is_changed = succeeds and result is :changed | :ask_broker(_)

  // Unless the limit is taken, nothing changes at all.
  claim is_changed or identical(self, old self)

  claim if not is_owner { fails }
  claim if is_owner and (old self).finished_count(order_id) > 0 { succeeds and result is :too_late }
  claim if is_owner and (old self).sent_count(order_id) > 0 and @canceling.has(order_id) {
    succeeds and result is :being_canceled
  }

  // Any other is changed, unless that's below its latest block's limit or couldn't be counted.
  claim every block in old @blocks {
    every member in block.members {
      if is_owner and member.order.id == order_id and not @canceling.has(order_id) {
        succeeds == (limit >= block.ticket.limit and (old self).can_count(member.order, limit))
          and if succeeds { is_changed and @has_changed_limit(old self, member, limit) }
      }
    }
  }

  claim every batch in old @batches {
    every member in batch.members {
      if is_owner and member.order.id == order_id {
        succeeds == (is_high_enough(limit, batch) and (old self).can_count(member.order, limit))
          and if succeeds {
            result is :changed and @has_changed_limit(old self, member, limit)
          }
      }
    }
  }

  // Its block is to be canceled just if its remainders would then go out at a higher limit.
  claim have_same_terms(old @blocks, @blocks)
  claim every at, block in old @blocks {
    if is_changed and count_with_id(block.members, order_id) > 0 {
      is_raised = would_go_out_higher(@blocks[at].members, block.ticket.limit)
      result == if is_raised { :ask_broker(block.ticket.id) } else { :changed }
    }
  }

  proof sent_count_is_exact(@blocks, order_id)
  proof waiting_count_is_exact(@batches, order_id)
  proof is_in_one_place(self, order_id)
  spot = @locate(order_id, portfolio) else return :too_late
  match spot {
    :sent(at, place) => {
      proof sent_order_is_the_only_one(self, at, place, order_id)
      if @canceling.has(order_id) { return :being_canceled }
      if limit < @blocks[at].ticket.limit { fail Refusal.below_block }
      @set_limit(spot, limit)
      if @blocks[at].is_outdated() { :ask_broker(@blocks[at].ticket.id) } else { :changed }
    }
    :waiting(at, place) => {
      proof waiting_order_is_the_only_one(self, at, place, order_id)
      if @batches[at].history is some(history) and limit < history.limit { fail Refusal.below_last }
      @set_limit(spot, limit)
      if not @batches[at].keeps(limit, @policy.band) { @gather_again(at, place, now) }
      :changed
    }
  }
}

// Leaves the order where it is. It fails if the run's orders couldn't then be counted.
fn Desk.set_limit(edit self, spot: Spot, limit: Price) {
  proved require @has_spot(spot)
  proved require match spot {
    :sent(at, _) => limit >= @blocks[at].ticket.limit
    :waiting(at, _) => is_high_enough(limit, @batches[at])
  }

  spec was = (old self).holding_at(spot)
  claim succeeds == (old self).can_count(was.order, limit)
  claim if succeeds { @has_changed_limit(old self, was, limit) } else { identical(self, old self) }
  claim have_same_terms(old @blocks, @blocks)
  claim if succeeds and spot is :waiting(at, place) {
    @batches.size == (old @batches).size
      and @batches[at].members.size == (old @batches)[at].members.size
      and @batches[at].members[place].order.limit == limit
  }

  proof order_is_counted(self, spot)
  order = @holding_at(spot).order
  @total_worth = orders.recount_worth(@total_worth, order, limit) else fail Refusal.too_large
  match spot {
    :sent(at, place) => @blocks[at].set_limit(place, limit)
    :waiting(at, place) => @batches[at].members[place].set_limit(limit)
  }
}

fn Desk.gather_again(edit self, at: Int, place: Int, now: Duration) {
  proved require 0 <= at < @batches.size and 0 <= place < @batches[at].members.size
  proved require @batches[at].history is none and @batches[at].members.size > 1

  holding = @batches[at].members.remove(place)
  gather(edit @batches, holding, @policy, now)
}
