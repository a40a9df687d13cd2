// Why every piece is divided fairly, and why a split that began with nothing always has enough lots
// to keep every part within one of its exact share.
part of split

spec fn is_short(part: Part, filled: Int, whole: Int) -> Bool {
  part.given * whole < part.wanted * filled
}

// Whether the part's exact share has reached its next lot.
spec fn is_due(part: Part, filled: Int, whole: Int) -> Bool {
  (part.given + 1) * whole <= part.wanted * filled
}

spec fn due(part: Part, whole: Int) -> Int {
  if part.wanted > 0 { ((part.given + 1) * whole + part.wanted - 1) / part.wanted } else { 0 }
}

spec fn most_fair(part: Part, filled: Int, whole: Int) -> Int {
  part.given + if is_short(part, filled, whole) { 1 } else { 0 }
}

spec fn owed(part: Part, filled: Int, whole: Int) -> Int {
  least_fair(part, filled, whole) - part.given
}

spec fn are_parts_of(parts: [Part], whole: Int) -> Bool {
  whole > 0
    and whole == parts.sum(part => part.wanted)
    and every part in parts { 0 <= part.given <= part.wanted and 0 < part.wanted <= whole }
}

spec fn is_rounded_down(parts: [Part], filled: Int, whole: Int) -> Bool {
  are_parts_of(parts, whole) and every part in parts { not is_due(part, filled, whole) }
}

spec fn is_covered_level(parts: [Part], level: Int, filled: Int, whole: Int) -> Bool {
  0 <= level <= filled
    and least_total(parts, level, whole) <= filled
    and (level == filled or least_total(parts, level + 1, whole) > filled)
}

// Each lot that's left over can go to a different part that's short.
spec fn has_takers(parts: [Part], filled: Int, whole: Int) -> Bool {
  odd_lots = filled - parts.sum(part => part.given)
  filled <= whole and 0 <= odd_lots <= parts.count(part => is_short(part, filled, whole))
}

spec fn got_whole_lots(before: [Part], after: [Part], filled: Int, whole: Int) -> Bool {
  after.size == before.size and every at, part in after {
    part.wanted == before[at].wanted and part.given == least_fair(before[at], filled, whole)
  }
}

spec fn may_round_up(before: Part, after: Part, filled: Int, whole: Int) -> Bool {
  after.wanted == before.wanted
    and (after.given == before.given
      or (after.given == before.given + 1 and is_short(before, filled, whole)))
}

// No part that's still short was due sooner than one that got a lot.
spec fn served_soonest(before: [Part], after: [Part], filled: Int, whole: Int) -> Bool {
  after.size == before.size and every winner in 0..after.size {
    every other in 0..after.size {
      if after[winner].given > before[winner].given
          and after[other].given == before[other].given
          and is_short(before[other], filled, whole) {
        due(before[winner], whole) <= due(before[other], whole)
      }
    }
  }
}

spec fn got_odd_lots(before: [Part], after: [Part], filled: Int, whole: Int) -> Bool {
  served_soonest(before, after, filled, whole)
    and are_parts_of(after, whole)
    and after.sum(part => part.given) == filled
    and every at, part in after { may_round_up(before[at], part, filled, whole) }
}

proof fn stays_within_a_lot(
  before: Part,
  rounded_down: Part,
  after: Part,
  earlier: Int,
  filled: Int,
  whole: Int,
) {
  require 0 <= earlier <= filled <= whole, whole > 0, before.wanted > 0
  require before.given * whole - before.wanted * earlier < whole
  require rounded_down.wanted == before.wanted,
    rounded_down.given == least_fair(before, filled, whole)
  require may_round_up(rounded_down, after, filled, whole)
  claim -whole < after.given * whole - after.wanted * filled < whole
  claim after.given <= after.wanted
}

proof fn enough_are_short(parts: [Part], filled: Int, whole: Int) {
  require is_rounded_down(parts, filled, whole)
  claim filled <= parts.sum(part => part.given) + parts.count(part => is_short(part, filled, whole))

  sum_scaled(
    parts,
    whole,
    part => most_fair(part, filled, whole),
    part => most_fair(part, filled, whole) * whole,
  )
  sum_le(parts, part => part.wanted * filled, part => most_fair(part, filled, whole) * whole)
  prove filled <= parts.sum(part => most_fair(part, filled, whole))
}

// The other parts are at or above their exact shares, so from here they need no more than their
// proportion of the new lots.
proof fn covered_if_nothing_falls_due(parts: [Part], filled: Int, later: Int, whole: Int) {
  require are_parts_of(parts, whole), 0 <= filled <= later, parts.sum(part => part.given) == filled
  require every part in parts {
    not (is_short(part, filled, whole) and is_due(part, later, whole))
  }

  claim can_cover(parts, later, whole)

  sum_scaled(parts, later - filled, part => part.wanted, part => part.wanted * (later - filled))
  sum_scaled(
    parts,
    whole,
    part => owed(part, later, whole),
    part => owed(part, later, whole) * whole,
  )
  sum_le(parts, part => owed(part, later, whole) * whole, part => part.wanted * (later - filled))
  prove parts.sum(part => owed(part, later, whole)) <= later - filled
}

proof fn needs_no_more(before: [Part], after: [Part], later: Int, whole: Int) {
  require after.size == before.size
  require every at, part in after {
    least_fair(part, later, whole) <= least_fair(before[at], later, whole)
  }

  claim after.sum(part => least_fair(part, later, whole))
    <= before.sum(part => least_fair(part, later, whole))

  if after.size > 0 {
    needs_no_more(before[..before.size - 1], after[..after.size - 1], later, whole)
  }
}

proof fn whole_lots_keep_cover(before: [Part], after: [Part], filled: Int, later: Int, whole: Int) {
  require are_parts_of(before, whole), 0 <= filled <= later, can_cover(before, later, whole)
  require got_whole_lots(before, after, filled, whole)
  claim can_cover(after, later, whole)

  prove every part in before { part.wanted * filled / whole <= part.wanted * later / whole }
}

// Either every odd lot was due by `later` anyway, or one wasn't, and then no short part's is.
proof fn odd_lots_keep_cover(before: [Part], after: [Part], filled: Int, later: Int, whole: Int) {
  require is_rounded_down(before, filled, whole),
    0 <= filled <= later,
    can_cover(before, later, whole)
  require got_odd_lots(before, after, filled, whole)
  claim can_cover(after, later, whole)

  prove every part in before {
    is_due(part, later, whole) == (due(part, whole) <= later)
      and is_due(part, later, whole) == (part.given < part.wanted * later / whole)
  }

  if any at, part in after {
    part.given > before[at].given and not is_due(before[at], later, whole)
  } {
    covered_if_nothing_falls_due(after, filled, later, whole)
  } else {
    needs_no_more(before, after, later, whole)
  }
}

proof fn keeps_the_bound(
  before: [Part],
  rounded_down: [Part],
  after: [Part],
  earlier: Int,
  filled: Int,
  whole: Int,
) {
  require are_parts_of(before, whole), 0 <= earlier <= filled <= whole
  require every part in before { part.given * whole - part.wanted * earlier < whole }
  require every later in earlier..whole + 1 { can_cover(before, later, whole) }
  require got_whole_lots(before, rounded_down, filled, whole),
    is_rounded_down(rounded_down, filled, whole)
  require got_odd_lots(rounded_down, after, filled, whole)
  claim every later in filled..whole + 1 { can_cover(after, later, whole) } by {
    whole_lots_keep_cover(before, rounded_down, filled, later, whole)
    odd_lots_keep_cover(rounded_down, after, filled, later, whole)
  }

  claim every at, part in after { -whole < part.given * whole - part.wanted * filled < whole } by {
    stays_within_a_lot(before[at], rounded_down[at], part, earlier, filled, whole)
  }
}

// If the level is below `filled`, more lots fall due at the next one than are left over.
proof fn odd_lots_have_takers(before: [Part], after: [Part], level: Int, filled: Int, whole: Int) {
  require are_parts_of(before, whole),
    is_covered_level(before, level, filled, whole),
    filled <= whole
  require got_whole_lots(before, after, level, whole), after.sum(part => part.wanted) == whole
  require after.sum(part => part.given) == least_total(before, level, whole)
  claim is_rounded_down(after, level, whole) and has_takers(after, filled, whole)
  claim is_covered_level(after, level, filled, whole)

  prove is_rounded_down(after, level, whole)

  sum_same(after, part => least_fair(part, level, whole), part => part.given)
  if level == filled {
    enough_are_short(after, filled, whole)
  } else {
    needs_no_more(after, before, level + 1, whole)
    prove every part in after {
      least_fair(part, level + 1, whole) <= most_fair(part, filled, whole)
    }
  }
}

// If an odd lot went to a part that wasn't yet due, that next level would have been covered too.
proof fn only_due_lots_are_given(
  before: [Part],
  after: [Part],
  level: Int,
  filled: Int,
  whole: Int,
) {
  require is_rounded_down(before, level, whole), is_covered_level(before, level, filled, whole)
  require level < filled, got_odd_lots(before, after, filled, whole)
  claim every at, part in after {
    part.given == before[at].given or is_due(before[at], filled, whole)
  }

  prove every part in before {
    least_fair(part, level + 1, whole)
        == part.given + (if is_due(part, level + 1, whole) { 1 } else { 0 })
      and is_due(part, level + 1, whole) == (due(part, whole) <= level + 1)
      and if is_due(part, level + 1, whole) {
        is_due(part, filled, whole) and is_short(part, filled, whole)
      }
  }

  if any at, part in after {
    part.given > before[at].given and not is_due(before[at], level + 1, whole)
  } {
    prove every at, part in after { least_fair(before[at], level + 1, whole) <= part.given }
  }
}

proof fn piece_is_fair(
  before: [Part],
  rounded_down: [Part],
  after: [Part],
  level: Int,
  filled: Int,
  whole: Int,
) {
  require are_parts_of(before, whole), got_whole_lots(before, rounded_down, level, whole)
  require is_rounded_down(rounded_down, level, whole),
    is_covered_level(rounded_down, level, filled, whole)
  require got_odd_lots(rounded_down, after, filled, whole)
  claim is_fair(before, after, filled, whole)

  if level < filled {
    only_due_lots_are_given(rounded_down, after, level, filled, whole)
  }
}
