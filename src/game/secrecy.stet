// Proves that an exercise gives nothing of its seed away before the winter, except by `signs`,
// `secret_seed` and `with_same_winters`. The server doesn't call any of this.
part of exercise

// Each of an exercise's other public methods, with its arguments.
pub type Question =
  | household(Int)
  | residents(Int)
  | turn
  | forecast(forecaster: Int, district: Int, percent: Percent, warning: Bool)
  | buy_hay(number: Int, kg: Amount)
  | sell_hay(number: Int, kg: Amount)
  | sell_animals(number: Int, animals: Amount)
  | ask_for_pasture(number: Int, district: Int)
  | withdraw_request(Int)
  | answer_request(guest: Int, district: Int, is_granted: Bool)
  | advance

type Answer =
  | household(Household?)
  | residents(List<Int>)
  | turn(Turn?)
  | issued(Forecast)
  | ended(Report?)
  | done
  | refused(Refusal)

fn Exercise.respond(edit self, turn: Int, question: Question) -> Answer {
  match question {
    :household(number) => return :household(@household(number))
    :residents(district) => return :residents(@residents(district))
    :turn => return :turn(@turn())
    :forecast(forecaster, district, percent, warning) => {
      return :issued(@forecast(turn, forecaster, district, percent, warning))
    }
    :buy_hay(number, kg) => @buy_hay(turn, number, kg)
    :sell_hay(number, kg) => @sell_hay(turn, number, kg)
    :sell_animals(number, animals) => @sell_animals(turn, number, animals)
    :ask_for_pasture(number, district) => @ask_for_pasture(turn, number, district)
    :withdraw_request(number) => @withdraw_request(turn, number)
    :answer_request(guest, district, is_granted) =>
      @answer_request(turn, guest, district, is_granted)
    :advance => return :ended(@advance(turn))
  }

  :done
}

// In any month of any winter, an exercise with another seed gives the same answer or refusal, and
// afterward the two still differ only in their seeds. The one exception is the end of November.
pub fn seed_changes_no_answer(
  edit exercise: Exercise,
  other_seed: Seed,
  turn: Int,
  question: Question,
) -> ProofOnly<Bool> fails nothing {
  claim result

  if question is :advance and exercise.month is :november { return proof_only(true) }
  var twin = Exercise { ..exercise, seed: other_seed }
  answer = exercise.respond(turn, question) catch refusal { Answer.refused(refusal) }
  twins_answer = twin.respond(turn, question) catch refusal { Answer.refused(refusal) }
  proof_only(
    identical(answer, twins_answer) and identical(twin, Exercise { ..exercise, seed: other_seed })
  )
}
