// The steps by which the claims about rest are proved. None of this runs, or is a promise in
// itself.
part of rest

spec fn WorkLimit.period_start(self, start: Moment, length: Int) -> Int {
  start.micros() + in_micros(length - @period_minutes)
}

spec fn WorkLimit.has_room(self, work: WorkLog, start: Moment, length: Int) -> Bool {
  work_after(work.spells, @period_start(start, length)) <= in_micros(@max_work_minutes - length)
}

spec fn work_after(spells: [Spell], since: Int) -> Int {
  spells.sum(spell => max(spell.to.micros() - max(spell.from.micros(), since), 0))
}

spec fn total_work(spells: [Spell]) -> Int {
  spells.sum(spell => spell.to.micros() - spell.from.micros())
}

// Each spell ends by the time that the next begins, as in a WorkLog.
spec fn are_in_order(spells: [Spell]) -> Bool {
  every i in 1..spells.size { spells[i - 1].to <= spells[i].from }
}

// If two logs differ only in when their last spell began, the longer one is rested no sooner.
pub proof fn longer_spell_needs_more_rest(rules: RestRules, more: WorkLog, less: WorkLog) {
  claim if more.spells.last() is some(long)
      and less.spells.last() is some(short)
      and long.from <= short.from
      and long.to == short.to
      and more.spells[..more.spells.size - 1] == less.spells[..less.spells.size - 1] {
    rules.rests_no_sooner(more, less)
  }
}

// Spells don't overlap, so opening a period earlier adds no more work than it adds time.
proof fn earlier_work_fits(spells: [Spell], opens: Int, closes: Int, judged: Int) {
  require are_in_order(spells)
  claim work_in(spells, opens, closes)
    <= spells.sum(
      spell => overlap(spell.from.micros(), spell.to.micros(), judged, spell.to.micros())
    ) + if spells.last() is some(last) { max(min(judged, last.to.micros()) - opens, 0) } else { 0 }

  if not spells.is_empty() {
    earlier_work_fits(spells[..spells.size - 1], opens, closes, judged)
  }
}

// The same, for periods that have no end.
proof fn earlier_opening_adds_little(spells: [Spell], earlier: Int, later: Int) {
  require are_in_order(spells)
  claim work_after(spells, earlier) - work_after(spells, later)
    <= if spells.last() is some(last) { max(min(later, last.to.micros()) - earlier, 0) } else { 0 }

  if not spells.is_empty() {
    earlier_opening_adds_little(spells[..spells.size - 1], earlier, later)
  }
}

proof fn order_holds_for_every_pair(spells: [Spell]) {
  require are_in_order(spells)
  claim every i in 0..spells.size {
    every j in i + 1..spells.size { spells[i].to <= spells[j].from }
  }

  if not spells.is_empty() { order_holds_for_every_pair(spells[..spells.size - 1]) }
}

// A period holds the spells after `at`, and no more than `room` besides, just if it starts no
// earlier than that long before the end of the spell at `at`.
proof fn work_fits_from(spells: [Spell], at: Int, room: Int, since: Int) {
  require are_in_order(spells)
  require 0 <= at < spells.size and 0 <= room < spells[at].to.micros() - spells[at].from.micros()
  claim (work_after(spells, since) <= total_work(spells[at + 1..]) + room)
    == (since >= spells[at].to.micros() - room)

  order_holds_for_every_pair(spells)
  prove work_after(spells, since)
    == work_after(spells[..at], since)
      + max(spells[at].to.micros() - max(spells[at].from.micros(), since), 0)
      + work_after(spells[at + 1..], since)
}
