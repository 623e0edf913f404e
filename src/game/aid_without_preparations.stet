// A household's aid in the replay without its preparations, which is what it would have got by
// doing nothing. Its moves may have changed what the fund spent in an earlier turn, so the whole
// autumn's aid is shared out again.
part of fund

// Whether a household qualified for aid as a turn ended, and whether it would have by doing
// nothing.
pub data Standing { qualified: Bool, qualified_without_preparations: Bool }
pub Standing is store.Row { qualified_without_preparations as "qualified_if_idle" }

fn standings_of(households: [Household], bulletin: Bulletin) -> List<Standing> {
  households.map(household => Standing {
    qualified: qualifies_for_aid(household, bulletin),
    qualified_without_preparations: qualifies_for_aid(
      Household(household.home, household.opening),
      bulletin,
    ),
  })
}

// Who would have qualified, if the household at this position had done nothing.
fn who_would_have_qualified(standings: [Standing], position: Size) -> List<Bool> {
  List.filled_by(standings.size, at => if at == position {
    standings[at].qualified_without_preparations
  } else {
    standings[at].qualified
  })
}

// What's left of the fund, and each household's aid, partway through an autumn.
data Ledger { left: Size, aid_kg: List<Size> }

fn Ledger.of(fund: Fund, households: [Household]) -> Ledger {
  Ledger { left: fund.left, aid_kg: households.map(household => household.aid_kg) }
}

// Replays one turn's aid. `Fund.release` claims that it does just the same to the real ledger.
fn Ledger.after_turn(self, month: Month, qualified: [Bool], hay_kg: AidKg) -> Ledger {
  due = List.filled_by(@aid_kg.size, at => qualified[at] and @aid_kg[at] == 0)
  due_count = due.count(is_owed => is_owed)
  if due_count == 0 { return self }
  price = prices_in(month).hay_kg
  kg_each = share_kg(hay_kg, @left, due_count, price)
  Ledger {
    left: @left - due_count * kg_each * price,
    aid_kg: List.filled_by(due.size, at => if due[at] { kg_each } else { @aid_kg[at] }),
  }
}

// Each household's aid in its own replay, once November's aid has gone out.
pub fn Fund.aid_without_preparations(self, households: [Household], hay_kg: AidKg) -> List<Size> {
  // An older build kept no standings. If it ended any of this autumn's turns, the aid can't be
  // shared out again, so each replay has the aid that was really given.
  [september, october, november] =
    @standings else return households.map(household => household.aid_kg)

  opening = Ledger {
    left: @left + @deliveries.sum(delivery => delivery.cost),
    aid_kg: List.filled(september.size, 0),
  }

  List.filled_by(households.size, position => {
    closing = opening
      .after_turn(:september, who_would_have_qualified(september, position), hay_kg)
      .after_turn(:october, who_would_have_qualified(october, position), hay_kg)
      .after_turn(:november, who_would_have_qualified(november, position), hay_kg)
    closing.aid_kg[position]
  })
}
