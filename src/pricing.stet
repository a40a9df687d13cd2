// Gives a closing block's orders one price, by dividing their costs and fees among them again.
import ./orders { Holding, Sgd, cents_in, fees_in, shares_in, shares_of, worth_in }

// What was divided: all that a block's orders held as it closed, counting earlier blocks, with the
// broker's new charge added to their fees.
pub data Pricing { shares: Int, cost: Sgd, fee: Sgd }

pub spec fn is_total_of(pricing: Pricing, members: [Holding], charge: Sgd) -> Bool {
  pricing.shares == shares_in(members)
    and pricing.cost.units == cents_in(members)
    and pricing.fee.units == fees_in(members) + charge.units
}

// The order's cost and its fee are its parts of what was divided.
pub spec fn is_priced(holding: Holding, pricing: Pricing) -> Bool {
  opaque
  is_part(holding.cost.units, pricing.cost.units, shares_of(holding), pricing.shares)
    and is_part(holding.fee.units, pricing.fee.units, shares_of(holding), pricing.shares)
}

// It's less than a cent from amount * shares / all_shares, and nothing if there are no shares.
pub spec fn is_part(part: Int, amount: Int, shares: Int, all_shares: Int) -> Bool {
  if shares == 0 {
    part == 0
  } else {
    -all_shares < part * all_shares - amount * shares < all_shares
  }
}

pub fn Pricing.new(members: [Holding], charge: Sgd) -> Pricing {
  proved require worth_in(members) <= Int.max_value()
  proved require charge >= 0 and fees_in(members) + charge.units <= Int.max_value()
  claim is_total_of(result, members, charge)

  proof orders.are_within_their_worth(members)
  prove every member in members { 0 <= shares_of(member) <= Int.max_value() } by {
    orders.is_within_its_worth(member)
  }

  shares = members.map(member => member.filled_shares())
  prove shares.sum() == shares_in(members) and every held in shares { held >= 0 }
  Pricing {
    shares: shares.sum(),
    cost: members.sum(member => member.cost),
    fee: members.sum(member => member.fee) + charge,
  }
}

// The cost of one share, to four decimals. A Decimal(4) couldn't hold the highest prices.
pub fn Pricing.average(self) -> Text {
  proved require @shares > 0 and @cost >= 0

  units = (i128(@cost.units) * 100).div_round(@shares, :half_up) else panic("there are shares")
  "{units / 10_000}.{Int(units % 10_000).zero_pad(4)}"
}

// Divides the amount by the shares that each member holds. The odd cents go to those that lose the
// largest fractions, and in a tie to the earlier order.
pub fn divide(amount: Sgd, members: [Holding]) -> List<Sgd> {
  proved require shares_in(members) > 0 and amount >= 0
  claim result.size == members.size and result.sum(part => part.units) == amount.units
  claim every at, part in result {
    is_part(part.units, amount.units, shares_of(members[at]), shares_in(members))
  }

  amount.split_by_weights(members.map(member => member.filled_shares()))
    else panic("some member has shares")
}
