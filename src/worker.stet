// The task that owns the desk. It handles one event at a time, from the advisers, the broker or the
// clock, so a fill and a cancellation can come in either order but never overlap.
import io
import queue
import tasks
import ./block { BlockId, Ending, Fill }
import ./broker { Broker, Report }
import ./desk { Desk, Policy }
import ./feed { End, Message }
import ./instructions { NewLimit }
import ./journal { Journal }
import ./orders { Count, Finished, Order, Sgd }
import ./stopping { Cause }

pub data Settings { lot_size: Count, shows_times: Bool, policy: Policy, broker: broker.Settings }

pub type Worker {
  pub readonly desk: Desk,
  pub readonly input_end: End? = none,
  pub readonly stopped_by: Cause? = none,
  pub readonly output_loss: io.Error? = none,
  pub readonly has_refused: Bool = false,
  started: MonotonicTime,
  shows_times: Bool,
  announced_count: Size = 0,
}
  claim @announced_count <= @desk.finished.size

// A task that gets this far ahead of the worker waits for it.
const queue_size = 64

// Runs the feed, the broker, the worker and the journal together, until no more orders can come and
// every order is finished. If output is lost, the run stops as it does at a signal.
pub fn run(input: Path?, settings: Settings) -> Worker {
  var worker = Worker {
    desk: Desk.new(settings.policy),
    started: Clock.monotonic(),
    shows_times: settings.shows_times,
  }

  book = broker.Book.new(settings.broker.dealers, settings.broker.fees)
  with Broker = take book, Journal = journal.Backlog.new() {
    (_, loss) = tasks.all(
      () => {
        worker.run_tasks(input, settings)
        Journal.close()
      },
      () => journal.print(() => stopping.request(:lost_output)),
    )

    worker.output_loss = loss
    check_against_broker(worker.desk)
  }

  worker
}

fn Worker.run_tasks(edit self, input: Path?, settings: Settings) {
  queue.Queue<Message>.new(queue_size).with_handle(inbox => {
    queue.Queue<Report>.new(queue_size).with_handle(
      reports => tasks.cancel_when(
        () => @handle_events(() => queue.pop_either(reports, inbox)),
        () => {
          _ = tasks.all(
            () => feed.run(input, settings.lot_size, inbox),
            () => broker.serve(settings.broker, reports),
          )
        },
      )
    )
  })
}

// The desk's claims start from the fills that reached it, so they can't see one that went astray.
fn check_against_broker(desk: Desk) {
  recorded = broker.Totals {
    shares: desk.broker_shares,
    cents: desk.broker_cost.units,
    fee_cents: desk.broker_fees.units,
  }

  if recorded != Broker.totals() { panic("the desk's totals aren't the broker's") }
}

fn Worker.handle_events(edit self, next: fn() -> tasks.Next<(Report?, Message?)>) {
  // A write could wait for its reader, and hold up a cancellation while the broker kept buying.
  claim never uses Stdout
  claim never uses Log

  while (@expects_orders() or not @desk.is_idle()) and not tasks.is_canceled() {
    time_left = if @desk.next_due() is some(due) { due - @now() } else { forever }
    if tasks.limit_waits(time_left, next) is :ok((report, message)) {
      if report is some(one) { @handle_report(one) }
      @announce_finished()
      if message is some(one) { @handle_message(one) }
      @announce_finished()
    }

    @send_due_blocks()
  }
}

fn Worker.expects_orders(self) -> Bool { @input_end is none and @stopped_by is none }

fn Worker.handle_message(edit self, message: Message) {
  match message {
    :buy(line_number, order) => @submit(order) catch desk.Refusal(e) {
      @refuse(line_number, e.message)
    }
    :cancel(line_number, order_id, portfolio) => @cancel(
      order_id, portfolio,
    ) catch desk.Refusal(e) {
      @refuse(line_number, e.message)
    }
    :limit(line_number, change) => @change_limit(change) catch desk.Refusal(e) {
      @refuse(line_number, e.message)
    }
    :mistake(line_number, mistake) => @refuse(line_number, mistake.message)
    :end(end) => @input_end = end
    :stop(cause) => {
      @stopped_by = cause
      @cancel_all()
    }
  }
}

fn Worker.submit(edit self, order: Order) {
  @desk.submit(order, @now())
  terms = "{order.shares()} {order.stock.symbol}, limit {order.limit}"
  @log("order {order.id} accepted: {terms}, for {order.portfolio}")
}

fn Worker.cancel(edit self, order_id: Str, portfolio: Str?) {
  // The broker is asked to cancel the block that the desk names, and no other.
  claim after Desk.cancel returned :ask_broker(id) { Broker.cancel(id) called }
  claim before Broker.cancel(id) { Desk.cancel returned :ask_broker(id) }

  match @desk.cancel(order_id, portfolio) {
    :withdrawn => {}  // It's announced with the other finished orders.
    :ask_broker(id) => {
      Broker.cancel(id)
      @announce_canceling(order_id, id)
    }
    :too_late => @log("order {order_id} not canceled: already finished")
  }
}

fn Worker.cancel_all(edit self) {
  claim every block in @desk.blocks { Broker.cancel(block.ticket.id) called }

  @desk.cancel_all()
  for block in @desk.blocks { Broker.cancel(block.ticket.id) }
  for block in @desk.blocks {
    for member in block.members { @announce_canceling(member.order.id, block.ticket.id) }
  }
}

fn Worker.announce_canceling(self, order_id: Str, id: BlockId) {
  @log("order {order_id} canceling: waiting for block {id}")
}

fn Worker.change_limit(edit self, change: NewLimit) {
  // The broker is asked to cancel the block that the desk names, and no other.
  claim after Desk.change_limit returned :ask_broker(id) { Broker.cancel(id) called }
  claim before Broker.cancel(id) { Desk.change_limit returned :ask_broker(id) }

  NewLimit { order_id, portfolio, price } = change
  match @desk.change_limit(order_id, portfolio, price, @now()) {
    :changed => @log("order {order_id} changed: limit {price}")
    :ask_broker(id) => {
      Broker.cancel(id)
      @log("order {order_id} changed: limit {price}, waiting for block {id}")
    }
    :too_late => @log("order {order_id} not changed: already finished")
    :being_canceled => @log("order {order_id} not changed: being canceled")
  }
}

fn Worker.refuse(edit self, line_number: Int, reason: Str) {
  @has_refused = true
  Journal.add_refusal("block-orders: line {line_number}: {reason}")
}

fn Worker.handle_report(edit self, report: Report) {
  match report {
    :filled(id, fill) => @record_fill(id, fill)
    :closed(id, ending, charge) => @close_block(id, ending, charge)
  }
}

fn Worker.record_fill(edit self, id: BlockId, fill: Fill) {
  shares_before = @desk.broker_shares
  allocations = @desk.record_fill(id, fill) catch _ {
    panic("the broker filled outside its ticket")
  }

  parts = allocations.filter(part => part.shares > 0).map(part => "{part.order_id} {part.shares}")
  @log(
    "block {id} bought: {@desk.broker_shares - shares_before} at {fill.price}, for {parts.join(", ")}"
  )
}

fn Worker.close_block(edit self, id: BlockId, ending: Ending, charge: Sgd) {
  pricing = @desk.close_block(id, ending, charge) catch _ {
    panic("the broker closed a block that it didn't have, or overcharged for it")
  }

  @log("block {id} closed: {ending.name}")
  if pricing.shares > 0 {
    divided = "{pricing.shares} shares, cost {pricing.cost}, fee {pricing.fee}"
    @log("block {id} priced: {divided}, average {pricing.average()}")
  }
}

fn Worker.send_due_blocks(edit self) {
  while @desk.send_next(@now()) is some(desk.Sent { ticket, order_ids }) {
    if not Broker.place(ticket) {
      panic("the desk sent a block that the broker has no room for")
    }

    terms = "{ticket.lots * ticket.stock.lot_size} {ticket.stock.symbol}, limit {ticket.limit}"
    @log("block {ticket.id} sent: {terms}, for {order_ids.join(", ")}")
  }
}

fn Worker.announce_finished(edit self) {
  for Finished { holding, outcome } in @desk.finished[@announced_count..] {
    bought = "{holding.filled_shares()} shares, cost {holding.cost}, fee {holding.fee}"
    unfilled = holding.unfilled_shares()
    @log("order {holding.order.id} {outcome.name}: {bought}, {unfilled} unfilled")
  }

  @announced_count = @desk.finished.size
}

fn Worker.now(self) -> Duration { Clock.monotonic() - @started }

fn Worker.log(self, event: Str) {
  if @shows_times {
    Journal.add_event("{@now().float_seconds().to_fixed(3)}s {event}")
  } else {
    Journal.add_event(event)
  }
}
