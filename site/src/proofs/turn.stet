// The words that the claims of turn.stet's helpers use. They only serve to prove `play`.
part of turn

// A turn has gained a stage with this outcome, or is as it was if there's no outcome.
spec fn goes_on(after: Turn, before: Turn, outcome: laws.Outcome?) -> Bool {
  expected = outcome else return identical(after, before)
  beat = after.beats.last() else return false
  after.beats == before.beats + [beat] and outcome_of(beat) == expected
}

// The partner and the toddler have been moved, and all that's left is for the roller to turn over.
spec fn is_ready(bed: Bed, next: Position, start: Position, roll: Roll, is_spun: Bool) -> Bool {
  Roll { who, toward } = roll
  if laws.tugs_cat(bed, start, roll) { return motion.yanks_cat(bed, next, who, toward) }
  expected = laws.after_roll(bed, start, roll)
  partner = who.partner()
  not motion.yanks_cat(bed, next, who, toward)
    and is_spun == laws.yanks_partner(start, who, toward)
    and laws.sleeper(next, who) == laws.sleeper(start, who)
    and laws.sleeper(next, partner) == expected.sleeper(partner)
    and not laws.meets_cat(bed, start.columns.get(partner), next.columns.get(partner))
    and next.toddler == expected.toddler
    and motion.is_free_to_roll(bed, next, who, toward)
    and motion.spools_alike(next, start, who, toward)
}
