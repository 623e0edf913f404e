// Proves that `aid_without_preparations` is what `release` gives a household in an autumn in which
// it really does nothing. The server doesn't call any of this.
part of fund

// One turn as it ends, with the households as they `lived`, and as they are in a twin autumn.
pub data TwinTurn { bulletin: Bulletin, lived: List<Household>, twins: List<Household> }

// Whether the twin at this position has done nothing, and the others have their real animals and
// camps.
spec fn TwinTurn.leaves_out(self, position: Int) -> Bool {
  @twins.size == @lived.size and every at, household in @lived {
    twin = @twins[at]
    if at == position {
      twin.home == household.home
        and twin.opening == household.opening
        and twin.preparations == Preparations {}
    } else {
      twin.camp() == household.camp() and twin.has_animals() == household.has_animals()
    }
  }
}

data TwinFunds { lived: Fund, twin: Fund, hay_kg: AidKg, winter: Int, district_count: Size }

// Releases this month's aid in both autumns. Returns the twin's ledger.
fn TwinFunds.end_turn(edit self, month: Month, take turn: TwinTurn, position: Size) -> Ledger {
  proved require turn.leaves_out(position)
  claim @hay_kg == old @hay_kg and result.left == @twin.left
  claim @lived.left + @lived.deliveries.sum(delivery => delivery.cost)
    == (old @lived).left + (old @lived).deliveries.sum(delivery => delivery.cost)
  spec standings = standings_of((old turn).lived, (old turn).bulletin)
  claim @lived.standings == (old @lived).standings + [standings]
  claim standings.size == (old turn).twins.size
  claim if Ledger.of(old @twin, (old turn).twins)
      .after_turn(month, who_would_have_qualified(standings, position), @hay_kg) returns replayed {
    replayed == result
  }

  prove who_would_have_qualified(standings, position)
    == turn.twins.map(twin => qualifies_for_aid(twin, turn.bulletin))
  ending = Turn.of(@winter, month)
  @lived.release(edit turn.lived, turn.bulletin, ending, @hay_kg, @district_count)
  @twin.release(edit turn.twins, turn.bulletin, ending, @hay_kg, @district_count)
  Ledger.of(@twin, turn.twins)
}

// If the household did nothing in the real autumn, that's its own twin, and so it has its own aid.
pub fn replay_has_the_aid_of_doing_nothing(
  left: Size,
  hay_kg: AidKg,
  winter: Int,
  district_count: Size,
  turns: [TwinTurn; 3],
  position: Size,
) -> ProofOnly<Bool> {
  proved require every turn in turns { turn.leaves_out(position) }
  claim result

  var funds = TwinFunds { lived: Fund(left), twin: Fund(left), hay_kg, winter, district_count }
  var ledger = Ledger { left, aid_kg: List.filled(turns[0].twins.size, 0) }

  // No move changes the fund or any aid (state_rules.stet), so each turn has what the last left.
  if Ledger.of(funds.twin, turns[0].twins) != ledger { return proof_only(true) }
  ledger = funds.end_turn(:september, turns[0], position)
  if Ledger.of(funds.twin, turns[1].twins) != ledger { return proof_only(true) }
  ledger = funds.end_turn(:october, turns[1], position)
  if Ledger.of(funds.twin, turns[2].twins) != ledger { return proof_only(true) }
  ledger = funds.end_turn(:november, turns[2], position)
  replayed_kg = funds.lived.aid_without_preparations(turns[2].lived, hay_kg)[position]
  proof_only(ledger.aid_kg.get(position) == replayed_kg)
}
