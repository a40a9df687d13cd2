// The broker's commission: what's due on a trade, and how much of that is still to be charged.
import ./orders { Sgd }

pub type TenThousandths = Decimal(4)

// The commission, in percent of what a trade spends.
pub type Rate = TenThousandths where 0 <= it <= 100

pub type Amount = Sgd where it >= 0

pub data Schedule { percent: Rate = 0, minimum: Amount = 0 }

// 100%, in a Rate's units.
const whole = 1_000_000

// The percentage to the nearest cent, raised to the minimum and then cut to the cents spent.
pub spec fn due_on(schedule: Schedule, cents: Int) -> Int {
  rounded = (cents * schedule.percent.units + 500_000) / 1_000_000
  min(max(rounded, schedule.minimum.units), cents)
}

// Spending more never brings a refund, and never adds more to the fee than was spent.
pub proof fn fee_follows_spending(schedule: Schedule, cents: Int, more: Int) {
  require cents >= 0, more >= 0
  claim 0 <= due_on(schedule, cents + more) - due_on(schedule, cents) <= more
}

fn Schedule.due(self, spent: Amount) -> Sgd {
  claim result.units == due_on(self, spent.units)

  part = spent.mul_div(@percent.units, whole, :half_up) else panic("it's at most 100%")
  min(max(part, @minimum), spent)
}

// A first block, and every block that carries its remainders.
pub type Trade {
  pub readonly schedule: Schedule,
  pub readonly spent: Amount = 0,
  pub readonly charged: Amount = 0,
}
  // It's never charged more than is due, so never a second minimum.
  claim @charged.units <= due_on(@schedule, @spent.units)
  claim every method { @schedule == old @schedule }

pub fn Trade.new(schedule: Schedule) -> Trade { Trade { schedule } }

pub fn Trade.spend(edit self, amount: Amount) {
  claim @spent.units == (old @spent).units + amount.units and @charged == old @charged

  @spent = @spent.checked_add(amount) else panic("the desk sends no more than it can count")
}

// Charges what's due and hasn't been charged yet.
pub fn Trade.charge(edit self) -> Amount {
  claim @charged.units == due_on(@schedule, @spent.units) and @spent == old @spent
  claim result.units == @charged.units - (old @charged).units

  charge = @schedule.due(@spent) - @charged
  @charged += charge
  charge
}
