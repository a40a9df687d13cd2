// The simulated broker. Each of its few dealers is a task, which works on one block at a time.
import queue
import random { Rng }
import tasks
import ./block { BlockId, Ending, Fill, Ticket }
import ./fees { Amount, Schedule, Trade, due_on }
import ./orders { Count, Price, Sgd }
import ./queues { Handle }

pub data Settings {
  dealers: Count,
  seed: Int,
  // The average time between a dealer's tries at buying a piece.
  pace: Pace,
  // How long the dealers keep trying for a block's orders, however often they're sent again.
  block_life: Duration,
  fees: Schedule = Schedule {},
}

pub type Pace = Duration where it > 0s, "must be more than 0s"

// A block's fills are reported in order, and then it's closed, once.
pub type Report = filled(BlockId, Fill) | closed(BlockId, Ending, charge: Amount)

// A checksum of what the broker bought and charged. It would wrap only if the desk sent more than
// it can count.
pub data Totals { shares: Int = 0, cents: Int = 0, fee_cents: Int = 0 }

pub shared port Broker = Book {
  place,
  cancel,
  take_ticket,
  high_of,
  expiry_of,
  is_canceled,
  buy,
  close,
  totals,
}

const placed = tasks.Notify.new()

// The blocks that the broker has.
pub type Book {
  capacity: Count,
  fees: Schedule,
  unstarted: Deque<Ticket> = Deque(),
  // Whether each open block has been asked to cancel.
  open: Map<BlockId, Bool> = Map(),
  // Each symbol's highest price. There's no market data, so its first block's limit stands in.
  highs: Map<Text, Price> = Map(),
  // When each block that was sent for the first time expires.
  expiries: Map<BlockId, MonotonicTime> = Map(),
  // Each trade that has bought anything, by its first block.
  trades: Map<BlockId, Trade> = Map(),
  // The broker's own record, which doesn't depend on its reports arriving.
  bought: Totals = Totals {},
}
  claim @open.size <= @capacity
  claim every method { @capacity == old @capacity and @fees == old @fees }
  // A cancellation is remembered until its block closes.
  claim every method except [place, cancel, close] { @open == old @open }
  // An expiry never moves.
  claim every method {
    every id, expiry in old @expiries { @expiries.get(id) == expiry }
  }
  claim every _, trade in @trades { trade.schedule == @fees }
  claim every method except [buy, close] { identical(@trades, old @trades) }

spec fn Book.cents_spent(self, first_id: BlockId) -> Int {
  @trades.get(first_id)?.spent.units else 0
}

spec fn Book.cents_charged(self, first_id: BlockId) -> Int {
  @trades.get(first_id)?.charged.units else 0
}

pub fn Book.new(capacity: Count, fees: Schedule = Schedule {}) -> Book { Book { capacity, fees } }

// Returns false if the broker has no room.
fn Book.place(edit self, take ticket: Ticket) -> Bool {
  claim every other: BlockId {
    other == (old ticket).id or @open.get(other) == (old @open).get(other)
  }

  if @open.size >= @capacity { return false }
  @open[ticket.id] = false
  _ = @highs.get_or_insert(ticket.stock.symbol, ticket.limit)
  @unstarted.push_back(ticket)
  placed.wake_all()
  true
}

// Does nothing if the block has closed, which the caller may not have heard yet.
fn Book.cancel(edit self, id: BlockId) {
  claim @is_canceled(id) == (old @open).has(id)
  claim every other: BlockId { other == id or @open.get(other) == (old @open).get(other) }

  if @open.has(id) { @open[id] = true }
}

fn Book.take_ticket(edit self) -> Ticket? { @unstarted.pop_front() }

fn Book.high_of(self, symbol: Str) -> Price {
  @highs.get(symbol) else panic("placing a block gives its symbol a high")
}

// The first call for a block sets its expiry.
fn Book.expiry_of(edit self, first_id: BlockId, if_new: MonotonicTime) -> MonotonicTime {
  claim result == ((old @expiries).get(first_id) else if_new) and @expiries.get(first_id) == result

  @expiries.get_or_insert(first_id, if_new)
}

fn Book.is_canceled(self, id: BlockId) -> Bool { @open.get(id) == true }

fn Book.buy(edit self, ticket: Ticket, fill: Fill) {
  // The piece counts toward its first block's trade, and no other.
  claim every id: BlockId {
    cents = if id == ticket.first_id {
      fill.lots * ticket.stock.lot_size * fill.price.units
    } else {
      0
    }

    @cents_spent(id) == (old self).cents_spent(id) + cents
      and @cents_charged(id) == (old self).cents_charged(id)
  }

  shares = fill.lots *% ticket.stock.lot_size
  @bought = Totals {
    ..@bought,
    shares: @bought.shares +% shares,
    cents: @bought.cents +% shares *% fill.price.units,
  }

  cost = cost_of(fill, ticket) else panic("the desk sends no more than it can count")
  @trades.get_or_insert(ticket.first_id, Trade.new(@fees)).spend(cost)
}

fn cost_of(fill: Fill, ticket: Ticket) -> Amount? {
  shares = try fill.lots.checked_mul(ticket.stock.lot_size)
  Amount.of(Sgd.units(try shares.checked_mul(fill.price.units)))
}

fn Book.totals(self) -> Totals { @bought }

// Returns what it charges for the block.
fn Book.close(edit self, ticket: Ticket) -> Amount {
  claim every other: BlockId {
    other == ticket.id or @open.get(other) == (old @open).get(other)
  }

  // That's the fee due on the whole trade, less what the trade has been charged already.
  claim @cents_charged(ticket.first_id) == due_on(@fees, @cents_spent(ticket.first_id))
  claim every id: BlockId {
    cents = if id == ticket.first_id { result.units } else { 0 }
    @cents_charged(id) == (old self).cents_charged(id) + cents
      and @cents_spent(id) == (old self).cents_spent(id)
  }

  _ = @open.swap_remove(ticket.id)
  edit trade = @trades.get(ticket.first_id) else return 0
  charge = trade.charge()
  @bought.fee_cents = @bought.fee_cents +% charge.units
  charge
}

// Works on the blocks that are placed, until the task is canceled.
pub fn serve(settings: Settings, reports: Handle<Report>) {
  tasks.each_index(settings.dealers, _ => {
    while placed.wait_for_item(() => Broker.take_ticket()) is :ok(ticket) {
      work_on(ticket, settings, reports)
    }
  })
}

// A dealer sees a cancellation only between tries, so the one that's under way may still fill.
fn work_on(ticket: Ticket, settings: Settings, reports: Handle<Report>) {
  // Each purchase takes a new look, which finds that the block hasn't been canceled.
  claim before Broker.buy(_, _) {
    last Broker.is_canceled(ticket.id) returned false
      and after Broker.buy returned _ { Broker.is_canceled called }
  }

  high = Broker.high_of(ticket.stock.symbol)
  var rng = random.stream(settings.seed, Int(ticket.id))
  var unfilled: Int = ticket.lots
  expiry = Broker.expiry_of(ticket.first_id, if_new: Clock.monotonic() + settings.block_life)
  while unfilled > 0 and Clock.monotonic() < expiry and not Broker.is_canceled(ticket.id) {
    pause = settings.pace + settings.pace / 100 * rng.between(-50, 50)
    if tasks.sleep(pause) is not :woke { return }

    fill = find_piece(edit rng, ticket, unfilled, high) else continue
    Broker.buy(ticket, fill)
    unfilled -= fill.lots
    if not queue.put(reports, :filled(ticket.id, fill)) { return }
  }

  ending = ending_of(unfilled == 0, Clock.monotonic() >= expiry)
  charge = Broker.close(ticket)  // The room has to be free before the desk hears of it.
  _ = queue.put(reports, :closed(ticket.id, ending, charge))
}

table ending_of(is_filled: Bool, is_out_of_time: Bool) -> Ending {
  true  | _     => :filled
  false | true  => :expired
  false | false => :canceled
}

// One try in three finds no seller. The others find up to a quarter of the block, at up to about 1%
// below the symbol's high, and buy it if the limit allows.
fn find_piece(edit rng: Rng, ticket: Ticket, unfilled: Count, high: Price) -> Fill? {
  claim if result is some(fill) { fill.lots <= unfilled and fill.price <= ticket.limit }

  if rng.below(3) == 0 { return none }
  lots = rng.between(1, ticket.lots.ceil_div(4))
  price = Sgd.units(rng.between(max(1, high.units - high.units.ceil_div(100)), high.units))
  if price > ticket.limit { return none }
  Fill { lots: min(lots, unfilled), price }
}
