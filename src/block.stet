// A block that has been sent to the broker, and how each of its fills reaches the orders in it.
import ./orders { Count, Price, Purchase, Sgd, Stock }
import ./split { Split }

pub type BlockId = distinct Int

// All that the broker is told about a block.
pub data Ticket { id: BlockId, stock: Stock, lots: Count, limit: Price }

// One piece of a block, as the broker bought it.
pub data Fill { lots: Count, price: Price }

// Why the broker stopped working on a block.
pub type Ending = filled | expired | canceled

// What one order got from one fill.
pub data Allocation { order_id: Text, shares: Int }

// A fill that the ticket doesn't allow. No division of it could keep every rule.
pub type BadFill = over_limit | too_many_lots

pub type Block {
  pub readonly ticket: Ticket,
  pub readonly members: List<Purchase>,
  // It has one part for each member, in the same order.
  pub readonly split: Split,
}

// Asks for all that the members still need, at the lowest of their limits.
pub fn Block.new(id: BlockId, take stock: Stock, take members: List<Purchase>) -> Block {
  require members.size > 0

  strictest = members.min_by(member => member.order.limit) else panic("a block has a member")
  limit = strictest.order.limit
  split = Split.new(members.map(member => member.unfilled_lots()))
  Block { ticket: Ticket { id, stock, lots: split.wanted, limit }, members, split }
}

pub fn Block.unfilled_lots(self) -> Int { @split.wanted - @split.given }

// Divides a fill among the members, and returns what each one got, in their order.
pub fn Block.allocate(edit self, fill: Fill) -> List<Allocation> {
  if fill.price > @ticket.limit { fail BadFill.over_limit }
  if fill.lots > @unfilled_lots() { fail BadFill.too_many_lots }

  gains = @split.divide(fill.lots)
  var allocations = List<Allocation>()
  for at, lots in gains {
    @members[at].add(lots, fill.price)
    shares = lots * @ticket.stock.lot_size
    allocations.push(Allocation { order_id: @members[at].order.id, shares })
  }

  allocations
}
