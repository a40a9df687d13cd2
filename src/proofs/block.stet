// Why a block's size can be counted.
part of block

proof fn needs_no_more_than_its_worth(members: [Purchase], lot_size: Count) {
  require every member in members { member.order.stock.lot_size == lot_size }

  spec lots = members.sum(member => member.order.lots - member.filled_lots)
  claim 0 <= lots <= lots * lot_size <= worth_in(members)

  if members.size > 0 {
    needs_no_more_than_its_worth(members[..members.size - 1], lot_size)
  }
}
