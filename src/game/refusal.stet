// Why the rules of play refuse a move, and what the client is told.
import error { Sentence }

pub table Refusal   | status: u16 | code: Sentence      | reason: Sentence {
  finished          | 409         | "finished"          | "the last winter has been played"
  wrong_turn        | 409         | "wrong_turn"        | "that isn't the current turn"
  no_such_district  | 400         | "no_such_district"  | "the exercise has no such district"
  already_issued    | 409         | "already_issued"    | "you've issued this month's forecast for that district"
  too_little_cash   | 409         | "too_little_cash"   | "the household can't afford that"
  too_few_animals   | 409         | "too_few_animals"   | "the household doesn't have that many animals"
  too_little_hay    | 409         | "too_little_hay"    | "the household doesn't have that much hay"
  no_such_household | 400         | "no_such_household" | "the exercise has no such household"
  home_district     | 400         | "home_district"     | "that's the household's own district"
  already_asked     | 409         | "already_asked"     | "the household's other request is waiting or was granted"
  already_granted   | 409         | "already_granted"   | "a granted trek can't be called off"
  no_request        | 409         | "no_request"        | "the household has no such request"
}

pub fn Refusal.to_error(self) -> error.Error { error.new(@status, @reason, code: @code) }
