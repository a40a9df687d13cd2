// Why a block's size can be counted, and why what's fair for its split is fair for its members.
part of block

proof fn needs_no_more_than_its_worth(members: [Purchase], lot_size: Count) {
  require every member in members { member.order.stock.lot_size == lot_size }

  spec lots = members.sum(member => member.order.lots)
  claim 0 <= lots <= lots * lot_size <= worth_in(members)

  if members.size > 0 {
    needs_no_more_than_its_worth(members[..members.size - 1], lot_size)
  }
}

proof fn members_are_treated_as_their_parts(
  old_split: Split,
  new_split: Split,
  before: [Purchase],
  after: [Purchase],
) {
  require are_parts_for(old_split.parts, before), are_parts_for(new_split.parts, after)
  require is_fair(old_split.parts, new_split.parts, new_split.given, new_split.wanted)
  claim is_divided_fairly(before, after)
}
