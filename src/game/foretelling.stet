// Proves that the signs that a district shows in one month are those of the winter that's then
// played there, whatever the players do meanwhile. The server doesn't call any of this.
part of exercise

import ./weather { foretell }

pub fn signs_foretell_the_winter(
  earlier: Exercise,
  edit later: Exercise,
  turn: Int,
) -> ProofOnly<Bool> fails nothing {
  claim result

  is_same_autumn = later.seed == earlier.seed
    and later.setup == earlier.setup
    and later.winters_played == earlier.winters_played
  if not is_same_autumn { return proof_only(true) }
  signs = earlier.signs() catch _ { return proof_only(true) }
  ended = later.advance(turn) catch _ { return proof_only(true) }
  report = ended else return proof_only(true)

  // Without this step, the proof needs the longer search.
  prove report.winter.districts.size == signs.size
    and every at, district in report.winter.districts {
      district.weather == earlier.coming_seasons()[at].weather
    }

  spec are_foretold = every at, district in report.winter.districts {
    district.weather == earlier.coming_seasons()[at].weather
      and foretell(signs[at], district.weather)
  }

  proof_only(signs.size == report.winter.districts.size and are_foretold)
}
