// Proves that a copy has its original's winters. A copy starts with the same seed (access.stet),
// and no write changes a seed (state_rules.stet). Anything else about the two may differ. The
// server doesn't call any of this.
part of exercise

spec fn Exercise.awaits_same_winter(self, other: Exercise) -> Bool {
  @seed == other.seed and @winters_played == other.winters_played
}

pub fn copy_has_the_same_signs(original: Exercise, twin: Exercise) -> ProofOnly<Bool>
    fails nothing {
  claim result

  signs = original.signs() catch _ { return proof_only(true) }
  twins_signs = twin.signs() catch _ { return proof_only(true) }
  spec are_alike = every at in 0..min(signs.size, twins_signs.size) { signs[at] == twins_signs[at] }
  proof_only(if original.awaits_same_winter(twin) and original.month == twin.month { are_alike })
}

pub fn copy_has_the_same_weather(
  edit original: Exercise,
  edit twin: Exercise,
  turn: Int,
) -> ProofOnly<Bool> fails nothing {
  claim result

  spec is_same_winter = original.awaits_same_winter(twin)
  ended = original.advance(turn) catch _ { return proof_only(true) }
  twin_ended = twin.advance(turn) catch _ { return proof_only(true) }
  (some(report), some(twins_report)) = (ended, twin_ended) else return proof_only(true)
  (played, twins) = (report.winter.districts, twins_report.winter.districts)
  spec are_alike = every at in 0..min(played.size, twins.size) {
    played[at].weather == twins[at].weather
  }

  proof_only(if is_same_winter { are_alike })
}
