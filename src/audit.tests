// An auditor who knows only the rules in README.md and NOTES.md, and calls none of the program's
// code. It takes the orders from a run's input and the fills from the broker, and checks each line
// that the run printed against them.
import ./sessions { Line, Request, Rules, Session, four_places, two_places }

// A block as the broker got it, the pieces that it bought and what it charged. Money is in cents.
pub data Dealing {
  symbol: Text,
  shares: Int,
  limit: Int,
  pieces: List<Piece>,
  charge: Int = 0,
  was_asked_to_cancel: Bool = false,
}

pub data Piece { shares: Int, price: Int }

data Account {
  // It has the order's latest limit.
  request: Request,
  shares: Int = 0,
  cents: Int = 0,
  fee: Int = 0,
  // The highest price that has gone into its cost, even from another order's piece.
  dearest: Int = 0,
  is_finished: Bool = false,
}

// A first block's orders, the latest limit that it or its remainders were sent at, and what they
// have spent and been charged.
data Trade { ids: List<Text>, limit: Int, spent: Int = 0, charged: Int = 0 }

// Orders that wait to be sent together, and the earliest time that they may be. Only remainders
// have been sent before.
data Group { ids: List<Text>, due: Int, first_sent: Int? = none, trade: Trade? = none }

// The shares that each order wanted when the block was sent, and has got from it since.
data OpenBlock {
  wanted: Map<Text, Int>,
  got: Map<Text, Int>,
  limit: Int,
  unreported: List<Piece>,
  first_sent: Int,
  trade: Trade,
  broker_charge: Int,
  was_asked_to_cancel: Bool,
  // Whether a new limit has called for its cancellation.
  is_recalled: Bool = false,
}

// A line of the input, and the reason that standard error gave if it was refused.
data Question { line: Line, refusal: Text? }

// A signal or the loss of standard output stops a run. That has `begun` from the first cancellation
// that the input didn't ask for.
type Stop = not_requested | requested | begun

type Audit {
  rules: Rules,
  // How many milliseconds a simulation's late resumptions may add to a block's life.
  lateness: Int,
  stop: Stop,
  // The input's lines that have had no answer yet.
  unanswered: Deque<Question>,
  // The broker's blocks that the output hasn't mentioned yet, by their ids.
  dealings: Map<Text, Dealing>,
  // The lines that have to be printed next.
  owed: Deque<Text> = Deque(),
  accounts: Map<Text, Account> = Map(),
  groups: List<Group> = [],
  blocks: Map<Text, OpenBlock> = Map(),
  canceled_ids: Set<Text> = Set(),
  now: Int = 0,
}

pub fn check_output(
  session: Session,
  dealings: Map<Text, Dealing>,
  output: Str,
  errors: Str,
  was_stopped: Bool = false,
  lateness: Int = 0,
) {
  stop = if was_stopped { Stop.requested } else { :not_requested }
  var audit = Audit { rules: session.rules, lateness, stop, unanswered: Deque(), dealings }
  var refusals = errors.lines().reversed()
  for at, line in session.lines {
    if line is :wait(_) { continue }
    refusal = refusals.last()?.strip_prefix("block-orders: line {at + 1}: ")
    audit.unanswered.push_back(Question { line, refusal })
    if refusal is not none { _ = refusals.pop() }
  }

  expect refusals.is_empty()

  (journal, some(statement)) = output.cut_text("\nPORTFOLIO") else panic("there's no statement")
  for line in journal.lines() { audit.read_line(line) }

  expect was_stopped or audit.unanswered.is_empty()
  expect audit.unanswered.all(question => question.refusal is none)
  expect audit.owed.is_empty() and audit.blocks.is_empty() and audit.dealings.is_empty()
  expect audit.accounts.all((_, account) => account.is_finished)

  expect statement.lines()[1..].map(line => line.words().list().join(" "))
    == audit.statement(dealings.values())
}

fn Audit.read_line(edit self, line: Str) {
  (time, some(event)) = line.cut_text("s ") else panic("the line has no time")
  @now = number(time)
  if @owed.is_empty() { @follow(event) }
  expect @owed.pop_front() == event
  if @owed.is_empty() { @pass_refusals() }
}

// A refusal has no time, so it has to be right at some point between the answers on either side.
fn Audit.pass_refusals(edit self) {
  while @unanswered.first() is some(Question { line: :limit(id, _, cents), refusal: some(reason) })
      and @reason_to_refuse(id, cents) == reason {
    _ = @unanswered.pop_front()
  }
}

fn Audit.next_line(edit self) -> Line {
  question = @unanswered.pop_front() else panic("nobody asked for this")
  expect question.refusal is none
  question.line
}

// The output only says which kind of event came next. This works out what had to be printed for it.
fn Audit.follow(edit self, event: Str) {
  words = event.replace(",", "").replace(":", "").words().list().map(word => "{word}")
  if @stop is :begun and words[0] == "block" {
    expect @accounts.all((id, account) => account.is_finished or @canceled_ids.has(id))
  }

  match words {
    ["order", _, "accepted", ..] => {
      :buy(request) = @next_line() else panic("nobody ordered this")
      @accept(request)
    }
    ["order", _, "changed", ..] | ["order", _, "not", "changed", ..] => {
      :limit(id, _, cents) = @next_line() else panic("nobody asked for a new limit")
      @change_limit(id, cents)
    }
    ["order", id, ..] => {
      if @unanswered.first()?.line == Line.cancel(id) { _ = @next_line() } else { @begin_stop() }

      @cancel(id)
    }
    ["block", id, "sent", ..] => @send(id)
    ["block", id, "bought", shares, "at", price, "for", ..] => {
      @fill(id, number(shares), number(price), words[7..])
      @owed.push_back(event)
    }
    ["block", id, "closed", ending] => @close(id, ending)
    else => panic("an unknown event")
  }
}

// Nothing more is taken from the input, and every order is canceled before the next block's event.
fn Audit.begin_stop(edit self) {
  expect @stop is not :not_requested and @unanswered.all(question => question.refusal is none)
  @stop = :begun
  @unanswered = Deque()
}

fn Audit.accept(edit self, request: Request) {
  Request { id, portfolio, symbol, shares, limit } = request
  @accounts[id] = Account { request }
  @gather(id)

  terms = "{shares} {symbol}, limit {two_places(limit)}"
  @owed.push_back("order {id} accepted: {terms}, for {portfolio}")
}

fn Audit.gather(edit self, id: Text) {
  if @groups.find_where(group => group.first_sent is none and @can_share_a_block(group.ids + [id]))
      is some(at) {
    @groups[at].ids.push(id)
  } else {
    // Printed times are rounded, so two of them can seem a millisecond closer than they were.
    @groups.push(Group { ids: [id], due: @now + @rules.gather - 1 })
  }
}

fn Audit.lowest_limit(self, ids: [Text]) -> Int {
  ids.map(id => @accounts[id].request.limit).min() else panic("there are no orders")
}

fn Audit.can_share_a_block(self, ids: [Text]) -> Bool {
  lowest = @lowest_limit(ids)
  ids.map(id => @accounts[id].request).all(request => {
    request.symbol == @accounts[ids[0]].request.symbol
      and request.limit * 10_000 <= lowest * (10_000 + @rules.band)
  })
}

fn Audit.cancel(edit self, id: Str) {
  if @accounts[id].is_finished {
    @owed.push_back("order {id} not canceled: already finished")
    return
  }

  @canceled_ids.add(id)
  for block_id, block in @blocks {
    if block.wanted.has(id) {
      @owed.push_back("order {id} canceling: waiting for block {block_id}")
      return
    }
  }

  for edit group in @groups { group.ids.retain(other => other != id) }
  @groups.retain(group => not group.ids.is_empty())
  @finish(id, "canceled")
}

fn Audit.reason_to_refuse(self, id: Text, limit: Int) -> Str? {
  if @accounts[id].is_finished or @canceled_ids.has(id) { return none }
  if @blocks.any((_, block) => block.wanted.has(id) and limit < block.limit) {
    return "that's below the limit of the order's block, which the broker may still fill"
  }

  trade = try @groups.first_where(group => group.ids.has(id))?.trade
  if limit >= trade.limit { return none }
  "that's below the limit of the block that the order was last sent in"
}

fn Audit.change_limit(edit self, id: Text, limit: Int) {
  expect @reason_to_refuse(id, limit) is none
  if @accounts[id].is_finished or @canceled_ids.has(id) {
    why = if @accounts[id].is_finished { "already finished" } else { "being canceled" }
    @owed.push_back("order {id} not changed: {why}")
    return
  }

  @accounts[id].request.limit = limit
  var answer = "order {id} changed: limit {two_places(limit)}"
  for block_id in @blocks.keys() {
    ids = @blocks[block_id].wanted.keys()
    in_need = ids.filter(other => @accounts[other].unfilled() > 0)
    if ids.has(id) and in_need.size > 0 and @lowest_limit(in_need) > @blocks[block_id].limit {
      @blocks[block_id].is_recalled = true
      answer.add(", waiting for block {block_id}")
    }
  }

  @owed.push_back(answer)
  at = @groups.find_where(group => group.ids.has(id) and group.first_sent is none) else return
  if not @can_share_a_block(@groups[at].ids) {
    @groups[at].ids.retain(other => other != id)
    @gather(id)
  }
}

fn Audit.send(edit self, block_id: Str) {
  Group { ids, due, first_sent, trade } = @groups.remove(0)
  expect @now >= due and @blocks.size < @rules.slots and not @blocks.has(block_id)

  wanted = Map.of(ids, id => (id, @accounts[id].unfilled()))
  limit = @lowest_limit(ids)
  (shares, symbol) = (wanted.values().sum(), @accounts[ids[0]].request.symbol)
  dealing = @dealings.swap_remove(block_id) else panic("the broker never got the block")
  expect dealing.shares == shares and dealing.symbol == symbol and dealing.limit == limit
  if trade is some(earlier) { expect limit >= earlier.limit }

  got = Map.of(ids, id => (id, 0))
  @blocks[block_id] = OpenBlock {
    wanted,
    got,
    limit,
    unreported: dealing.pieces,
    first_sent: first_sent else @now,
    trade: Trade { ..(trade else Trade { ids, limit }), limit },
    broker_charge: dealing.charge,
    was_asked_to_cancel: dealing.was_asked_to_cancel,
  }

  terms = "{shares} {symbol}, limit {two_places(limit)}"
  @owed.push_back("block {block_id} sent: {terms}, for {ids.join(", ")}")
}

// `parts` has each order's id, followed by its shares.
fn Audit.fill(edit self, block_id: Str, shares: Int, price: Int, parts: [Text]) {
  ids = @blocks[block_id].trade.ids.filter(id => not @accounts[id].has_ended_short())
  ordered = ids.map(id => @accounts[id].request.shares / @rules.lot)
  held = ids.map(id => @accounts[id].shares / @rules.lot)

  edit block = @blocks[block_id]
  expect block.unreported.remove(0) == Piece { shares, price } and price <= block.limit
  block.trade.spent += shares * price

  var allocated = 0
  for part in parts.chunks(2) {
    (id, gain) = (part[0], number(part[1]))
    edit account = @accounts[id]
    expect block.wanted.has(id) and price <= account.request.limit
    expect 0 < gain <= account.unfilled() and gain % @rules.lot == 0
    account.shares += gain
    account.cents += gain * price
    account.dearest = max(account.dearest, price)
    block.got[id] += gain
    allocated += gain
  }

  expect allocated == shares
  holding = ids.map(id => @accounts[id].shares / @rules.lot)

  // Until an order leaves the trade short, each is less than a lot from its part of all of it.
  if ids == block.trade.ids {
    (whole, bought) = (ordered.sum(), holding.sum())
    for at, lots in holding { expect (lots * whole - ordered[at] * bought).abs() < whole }
  }

  expect holding == after_piece(ordered, held, shares / @rules.lot)
}

// The lots that a trade's orders hold once a piece has been handed out, one lot at a time.
pub fn after_piece(ordered: [Int], held: [Int], piece: Int) -> List<Int> {
  (whole, bought) = (ordered.sum(), held.sum() + piece)
  var lots = copy held
  for _ in 0..piece {
    below =
      List.filled_by(lots.size, at => at).filter(at => lots[at] * whole < ordered[at] * bought)
    next = below.min_by(at => (((lots[at] + 1) * whole).ceil_div(ordered[at]), at))
      else panic("someone is below their share")
    lots[next] += 1
  }

  lots
}

fn Audit.close(edit self, block_id: Str, ending: Str) {
  block = @blocks.swap_remove(block_id) else panic("the block isn't open")
  expect block.unreported.is_empty()
  expect (ending == "filled") == (block.got == block.wanted)
  expect block.was_asked_to_cancel
    == (block.is_recalled or block.wanted.any((id, _) => @canceled_ids.has(id)))
  expect ending != "canceled" or block.was_asked_to_cancel
  @check_life(@now - block.first_sent, ending)
  @owed.push_back("block {block_id} closed: {ending}")

  trade = Trade { ..block.trade, charged: @fee_due(block.trade.spent) }
  expect block.broker_charge == trade.charged - block.trade.charged
  @price(block_id, block.wanted.keys(), block.broker_charge)

  var going_on = List<Text>()
  for id, _ in block.wanted {
    if @accounts[id].unfilled() == 0 {
      @finish(id, "filled")
    } else if @canceled_ids.has(id) {
      @finish(id, "canceled")
    } else if ending == "expired" {
      @finish(id, "expired")
    } else {
      going_on.push(id)
    }
  }

  if not going_on.is_empty() {
    @groups.insert(0, Group { ids: going_on, due: 0, first_sent: block.first_sent, trade })
  }
}

fn Audit.fee_due(self, spent: Int) -> Int {
  exact = i128(spent) * @rules.fee_millionths
  var fee = Int(exact / 1_000_000)
  if exact % 1_000_000 >= 500_000 { fee += 1 }
  if fee < @rules.min_fee_cents { fee = @rules.min_fee_cents }
  if fee > spent { fee = spent }
  fee
}

fn Audit.price(edit self, block_id: Str, ids: [Text], charge: Int) {
  held = ids.map(id => @accounts[id].shares)
  shares = held.sum()
  if shares == 0 { return }

  cents = ids.sum(id => @accounts[id].cents)
  fee = ids.sum(id => @accounts[id].fee) + charge
  dearest = ids.map(id => @accounts[id].dearest).max() else panic("there are no orders")
  (costs, fees) = (parts_of(cents, held), parts_of(fee, held))
  for at, id in ids {
    @accounts[id] = Account { ..@accounts[id], cents: costs[at], fee: fees[at] }
    if held[at] > 0 { @accounts[id].dearest = dearest }
  }

  average = (i128(cents) * 200 + shares) / (i128(shares) * 2)
  divided = "{shares} shares, cost {two_places(cents)}, fee {two_places(fee)}"
  @owed.push_back("block {block_id} priced: {divided}, average {four_places(average)}")
}

// Rounds each order's part down, and then hands out the odd cents one at a time.
pub fn parts_of(cents: Int, held: [Int]) -> List<Int> {
  var parts = held.map(shares => Int(i128(cents) * shares / held.sum()))
  var lost = held.map(shares => Int(i128(cents) * shares % held.sum()))
  while parts.sum() < cents {
    next = lost.find_where(fraction => fraction == lost.max()) else panic("there are no orders")
    parts[next] += 1
    lost[next] = 0
  }

  parts
}

// However often orders are sent again, they get their whole life, and at most one try more.
fn Audit.check_life(self, age: Int, ending: Str) {
  // Printed times are rounded to a millisecond.
  expect ending != "expired" or age >= @rules.life - 1
  expect age <= @rules.life + (@rules.pace_micros * 3 / 2).ceil_div(1000) + 1 + @lateness
}

fn Audit.finish(edit self, id: Str, outcome: Str) {
  edit account = @accounts[id]
  account.is_finished = true
  expect account.dearest <= account.request.limit
  expect account.cents <= account.shares * account.request.limit

  paid = "cost {two_places(account.cents)}, fee {two_places(account.fee)}"
  bought = "{account.shares} shares, {paid}"
  @owed.push_back("order {id} {outcome}: {bought}, {account.unfilled()} unfilled")
}

fn Account.unfilled(self) -> Int { @request.shares - @shares }

fn Account.has_ended_short(self) -> Bool { @is_finished and @unfilled() > 0 }

fn Audit.statement(self, dealings: [Dealing]) -> List<Text> {
  accounts = @accounts.values()
  groups = accounts.group_by(account => "{account.request.portfolio} {account.request.symbol}")
  var rows = groups.map((title, group) => row(title, group)).sorted()
  rows.push(row("all portfolios", accounts))

  pieces = dealings.flat_map(dealing => dealing.pieces)
  shares = pieces.sum(piece => piece.shares)
  cents = pieces.sum(piece => piece.shares * piece.price)
  fee = dealings.sum(dealing => dealing.charge)
  expect accounts.sum(account => account.cents) == cents
  expect accounts.sum(account => account.fee) == fee
  rows.push("broker filled {shares} {two_places(cents)} {two_places(fee)}")
  rows
}

fn row(title: Str, accounts: [Account]) -> Text {
  shares = accounts.sum(account => account.shares)
  cents = accounts.sum(account => account.cents)
  fee = accounts.sum(account => account.fee)
  unfilled = accounts.sum(account => account.unfilled())
  "{title} {shares} {two_places(cents)} {two_places(fee)} {unfilled}"
}

// Reads a count, an amount as its cents, or a time as its milliseconds.
fn number(word: Str) -> Int { word.replace(".", "").to_int() else panic("not a number") }
