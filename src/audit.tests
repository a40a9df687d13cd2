// An auditor who knows only the rules in NOTES.md. It works out every order's shares and cost again
// from what a run printed, and calls none of the program's code.

const lot = 100

data Account {
  portfolio: Text,
  symbol: Text,
  ordered: Int,
  limit: Int,
  shares: Int = 0,
  cents: Int = 0,
  is_finished: Bool = false,
}

// The shares that each order wanted when the block was sent, and has got from it since.
data OpenBlock { wanted: Map<Text, Int>, got: Map<Text, Int> }

type Audit {
  slots: Int,
  canceled_ids: Set<Text>,
  expired_ids: Set<Text> = Set(),
  accounts: Map<Text, Account> = Map(),
  blocks: Map<Text, OpenBlock> = Map(),
  broker_shares: Int = 0,
  broker_cents: Int = 0,
}

pub fn check_output(output: Str, slots: Int, order_count: Int, canceled_ids: Set<Text>) {
  var audit = Audit { slots, canceled_ids }
  (journal, some(statement)) = output.cut_text("\nPORTFOLIO") else panic("there's no statement")
  for line in journal.replace(",", "").replace(":", "").lines() {
    audit.read_event(line.words().list()[1..])
  }

  expect audit.accounts.size == order_count and audit.blocks.is_empty()
  expect audit.accounts.all((_, account) => account.is_finished)
  expect statement.lines()[1..].map(line => line.words().list().join(" ")) == audit.statement()
}

fn Audit.read_event(edit self, words: [Str]) {
  match words {
    ["order", id, "accepted", shares, symbol, "limit", limit, "for", portfolio] => {
      @accounts[id] = Account { portfolio, symbol, ordered: number(shares), limit: number(limit) }
    }
    ["block", id, "sent", shares, symbol, "limit", _, "for", ..] => {
      @open(id, number(shares), symbol, words[8..])
    }
    ["block", id, "bought", shares, "at", price, "for", ..] => {
      @fill(id, number(shares), number(price), words[7..])
    }
    ["block", id, "closed", ending] => {
      block = @blocks.swap_remove(id) else panic("the block isn't open")
      if ending == "expired" { @expired_ids.extend(block.wanted.keys()) }
    }
    ["order", id, outcome, shares, "shares", "cost", cost, unfilled, "unfilled"] => {
      @finish(id, outcome, number(shares), number(cost), number(unfilled))
    }
    ["order", id, "canceling", _, _, "block", block] => expect @blocks[block].wanted.has(id)
    ["order", id, "not", "canceled", ..] => expect @accounts[id].is_finished
    else => panic("an unknown event")
  }
}

fn Audit.open(edit self, block_id: Str, shares: Int, symbol: Str, order_ids: [Str]) {
  var block = OpenBlock { wanted: Map(), got: Map() }
  for id in order_ids {
    account = @accounts[id]
    expect account.symbol == symbol and not account.is_finished
    expect not @blocks.any((_, other) => other.wanted.has(id))
    block.wanted[id] = account.ordered - account.shares
    block.got[id] = 0
  }

  expect block.wanted.values().sum() == shares
  @blocks[block_id] = block
  expect @blocks.size <= @slots
}

// `parts` has each order's id, followed by its shares.
fn Audit.fill(edit self, block_id: Str, shares: Int, price: Int, parts: [Str]) {
  edit block = @blocks[block_id]
  var allocated = 0
  for part in parts.chunks(2) {
    (id, gain) = (part[0], number(part[1]))
    edit account = @accounts[id]
    expect block.wanted.has(id) and price <= account.limit and gain > 0 and gain % lot == 0
    account.shares += gain
    account.cents += gain * price
    block.got[id] += gain
    allocated += gain
  }

  expect allocated == shares
  (whole, filled) = (block.wanted.values().sum(), block.got.values().sum())
  for id, wanted in block.wanted {
    expect (block.got[id] * whole - wanted * filled).abs() < lot * whole
  }

  @broker_shares += shares
  @broker_cents += shares * price
}

fn Audit.finish(edit self, id: Str, outcome: Str, shares: Int, cents: Int, unfilled: Int) {
  edit account = @accounts[id]
  expect not account.is_finished
  expect shares == account.shares and cents == account.cents
  expect unfilled >= 0 and shares + unfilled == account.ordered
  expect (outcome == "filled") == (unfilled == 0)
  expect outcome != "canceled" or @canceled_ids.has(id)
  expect outcome != "expired" or @expired_ids.has(id)
  account.is_finished = true
}

fn Audit.statement(self) -> List<Text> {
  accounts = @accounts.values()
  groups = accounts.group_by(account => "{account.portfolio} {account.symbol}")
  var rows = groups.map((title, group) => row(title, group)).sorted()
  rows.push(row("all portfolios", accounts))
  rows.push("broker filled {@broker_shares} {dollars(@broker_cents)}")
  rows
}

fn row(title: Str, accounts: [Account]) -> Text {
  shares = accounts.sum(account => account.shares)
  cents = accounts.sum(account => account.cents)
  "{title} {shares} {dollars(cents)} {accounts.sum(account => account.ordered) - shares}"
}

// Reads a count, or an amount as its cents.
fn number(word: Str) -> Int { word.replace(".", "").to_int() else panic("not a number") }

fn dollars(cents: Int) -> Text { "{cents / 100}.{(cents % 100).zero_pad(2)}" }
