// Makes up sessions, runs them, and gives the auditor what was printed and what the broker did.
import random
import tasks
import server/scenarios { HostProcess, run_command, start_command }
import ./audit { Dealing, Piece }
import ./broker { Broker }
import ./sessions { Digit, Rules, Session, Step }

pub data Choices {
  lot: Lot,
  band: BandHundredths,
  extra_slots: Digit,
  gather: u8,
  life: Life,
  fee: FeeRate,
  min_fee: MinFeeCents,
}

pub type Lot = Int where 1 <= it <= 1000
pub type BandHundredths = Int where 0 <= it <= 100  // Limits are at most 0.9% apart.
pub type Life = Int where 0 <= it <= 2000
pub type FeeRate = Int where 0 <= it <= 1_000_000
pub type MinFeeCents = Int where 0 <= it <= 10_000_000  // That's more than many blocks spend.

pub type Delay = Int where 1 <= it <= 3000

pub fn Choices.rules(self) -> Rules {
  Rules {
    lot: @lot,
    band: @band,
    slots: 1 + @extra_slots,
    gather: @gather,
    life: @life,
    fee_millionths: @fee,
    min_fee_cents: @min_fee,
  }
}

pub fn busy_steps(seed: Int) -> List<Step> {
  var rng = random.new(seed)
  List.filled_by(150, _ => match rng.below(5) {
    0 => Step.cancel(rng.below(10))
    1 => Step.wait(u8(rng.below(100)))
    2 => Step.limit(rng.below(10), rng.between(-10, 20))
    else => Step.buy(rng.below(10), rng.chance(0.7), rng.between(1, 50), rng.below(10))
  })
}

// Three orders in two blocks, with so short a life that the run is over within 200ms.
pub fn short_session() -> Session {
  steps: List<Step> = [:buy(0, true, 30, 0), :buy(1, true, 10, 1), :buy(2, false, 5, 0)]
  Session(steps, Rules { slots: 2, gather: 10, life: 1 }, 1)
}

// Gives the program the session's whole input, closes that, and lets it run for a while.
pub fn start_with_closed_input(session: Session, run_for: Duration) -> HostProcess {
  process = start_command(session.options())
  process.type_text(session.input())
  process.close_input()
  _ = tasks.sleep(run_for)
  process
}

// What happened at the broker, taken from the calls that it got and not from anything it reported.
pub fn dealings() -> Map<Text, Dealing> {
  var by_block = Map<Text, Dealing>()
  for call in Broker.place.calls {
    ticket = call.args.ticket
    by_block["{ticket.id}"] = Dealing {
      symbol: ticket.stock.symbol,
      shares: ticket.lots * ticket.stock.lot_size,
      limit: ticket.limit.units,
      pieces: [],
    }
  }

  for call in Broker.buy.calls {
    (ticket, fill) = (call.args.ticket, call.args.fill)
    shares = fill.lots * ticket.stock.lot_size
    by_block["{ticket.id}"].pieces.push(Piece { shares, price: fill.price.units })
  }

  for call in Broker.cancel.calls { by_block["{call.args.id}"].was_asked_to_cancel = true }

  for call in Broker.close.calls {
    charge = call.result else panic("the call returned")
    by_block["{call.args.ticket.id}"].charge = charge.units
  }

  by_block
}

pub fn run_and_audit(session: Session, lateness: Int = 0) {
  result = run_command(session.options(), input: session.input())
  expect result.exit_code == if result.stderr == "" { 0 } else { 1 }
  audit.check_output(session, dealings(), result.stdout, result.stderr, lateness: lateness)
}
