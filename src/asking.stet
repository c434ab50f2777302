// Chooses the question to ask next.
import ./matching { Answer, Observation, fits, objections, rules_out }
import ./typology { Choice, PotType, Question, Topic, Typology }

fn is_answered(topic: Topic, observations: [Observation]) -> Bool {
  observations.any(observation => observation.topic == topic)
}

// True if she was asked about the part that the question needs, and didn't say that it's there.
pub spec fn needs_missing_part(question: Question, observations: [Observation]) -> Bool {
  question.needs is some(part) and any observation in observations {
    observation.topic == :part(part) and observation.answer != :saw("yes")
  }
}

pub fn lacks_part_for(question: Question, observations: [Observation]) -> Bool {
  claim result == needs_missing_part(question, observations)

  part = question.needs else return false
  observations.any(
    observation => observation.topic == :part(part) and observation.answer != :saw("yes")
  )
}

// Only its own answer, or anything but a yes about its part, closes a question.
spec fn can_be_asked(question: Question, observations: [Observation]) -> Bool {
  not needs_missing_part(question, observations)
    and every observation in observations { observation.topic != question.topic }
}

fn is_open(question: Question, observations: [Observation]) -> Bool {
  claim result == can_be_asked(question, observations)

  not is_answered(question.topic, observations) and not lacks_part_for(question, observations)
}

fn part_question(part: Str) -> Question {
  Question {
    topic: :part(part),
    title: "Has {part}",
    prompt: "Is any of the {part} there?",
    choices: [Choice { key: "yes", label: "yes" }, Choice { key: "no", label: "no" }],
  }
}

// Returns none if the table has no such column.
pub fn question_about(topic: Topic, typology: Typology) -> Question? {
  claim if result is some(question) { question.topic == topic }
  claim match topic {
    :part(_) => result is some(question) and question.needs is none
    :feature(_) => result == typology.questions.first_where(question => question.topic == topic)
  }

  if topic is :part(part) { return part_question(part) }
  typology.questions.first_where(question => question.topic == topic)
}

pub fn none_of_these(question: Question) -> Answer {
  claim result is :none_of(offered) and offered == question.choices.map(choice => choice.key)

  :none_of(question.choices.map(choice => copy choice.key))
}

// Every answer but "can't tell", which leaves all of the candidates.
fn possible_answers(question: Question) -> List<Answer> {
  claim result.size == question.choices.size + 1 and result.last() == none_of_these(question)
  claim every at, choice in question.choices { result[at] == :saw(choice.key) }

  question.choices.map(choice => Answer.saw(choice.key)) + [none_of_these(question)]
}

spec fn left_by(answer: Answer, question: Question, candidates: [PotType]) -> Int {
  candidates.count(pot => not rules_out(Observation { topic: question.topic, answer }, pot))
}

// Returns how many of the candidates each possible answer would leave.
fn outcomes(question: Question, candidates: [PotType]) -> List<Int> {
  claim result.size > 0
  claim result == possible_answers(question).map(answer => left_by(answer, question, candidates))

  possible_answers(question).map(answer => {
    observation = Observation { topic: question.topic, answer }
    candidates.count(pot => not rules_out(observation, pot))
  })
}

fn divides(question: Question, candidates: [PotType]) -> Bool {
  // Some answer would keep one candidate and rule out another.
  claim result == any answer in possible_answers(question) {
    0 < left_by(answer, question, candidates) < candidates.size
  }

  outcomes(question, candidates).any(left => 0 < left < candidates.size)
}

// Returns how many of the candidates the least helpful answer would leave.
fn worst_outcome(question: Question, candidates: [PotType]) -> Int {
  claim every answer in possible_answers(question) {
    left_by(answer, question, candidates) <= result
  }

  claim any answer in possible_answers(question) { left_by(answer, question, candidates) == result }

  outcomes(question, candidates).max() else panic("none of these is always a possible answer")
}

// Lower is better, so a tie on the worst outcome is settled by the next worst, and so on.
fn tie_breaker(question: Question, candidates: [PotType]) -> List<Int> {
  outcomes(question, candidates).filter(left => left > 0).sorted().reversed()
}

// Of two that divide the candidates equally well, this chooses the one that's further left in the
// table.
fn best_question(
  questions: [Question],
  candidates: [PotType],
  observations: [Observation],
) -> Question? {
  claim (result is none) == every question in questions {
    not (is_open(question, observations) and divides(question, candidates))
  }

  claim if result is some(best) {
    questions.has(best) and is_open(best, observations) and divides(best, candidates)
  }

  claim if result is some(best) {
    every other in questions {
      if is_open(other, observations) and divides(other, candidates) {
        worst_outcome(best, candidates) <= worst_outcome(other, candidates)
      }
    }
  }

  useful =
    questions.filter(question => is_open(question, observations) and divides(question, candidates))
  leader = try useful.min_by(question => worst_outcome(question, candidates))
  fewest = worst_outcome(leader, candidates)
  useful
    .filter(question => worst_outcome(question, candidates) == fewest)
    .min_by(question => tie_breaker(question, candidates))
}

spec fn is_useful(question: Question, candidates: [PotType], observations: [Observation]) -> Bool {
  can_be_asked(question, observations) and divides(question, candidates)
}

// **The best question.** It's none just when no question is useful. Otherwise it's a useful one
// whose worst outcome no other beats, or asks first about the part that such a one needs.
spec fn is_best(
  asked: Question?,
  questions: [Question],
  candidates: [PotType],
  observations: [Observation],
) -> Bool {
  question = asked
    else return every other in questions { not is_useful(other, candidates, observations) }
  any best in questions {
    is_useful(best, candidates, observations)
      and (question == best or (best.needs is some(part) and question.topic == :part(part)))
      and every other in questions {
        if is_useful(other, candidates, observations) {
          worst_outcome(best, candidates) <= worst_outcome(other, candidates)
        }
      }
  }
}

// **Never a needless question.** She's not asked the same thing twice, or about a part that she
// hasn't said is there.
pub spec fn is_answerable(question: Question, observations: [Observation]) -> Bool {
  can_be_asked(question, observations)
    and if question.needs is some(part) {
      any observation in observations {
        observation.topic == :part(part) and observation.answer == :saw("yes")
      }
    }
}

// Returns the best question for these candidates, or first the one about the part that it needs.
fn question_for(
  questions: [Question],
  candidates: [PotType],
  observations: [Observation],
) -> Question? {
  claim is_best(result, questions, candidates, observations)
  claim if result is some(question) { is_answerable(question, observations) }

  best = try best_question(questions, candidates, observations)
  if best.needs is some(part) and not is_answered(:part(part), observations) {
    return part_question(part)
  }

  best
}

pub spec fn is_next_question(
  asked: Question?,
  typology: Typology,
  observations: [Observation],
) -> Bool {
  fitting = typology.types.filter(pot => fits(pot, observations))
  one_away = typology.types.filter(pot => objections(pot, observations) == 1)
  is_best(
    asked,
    typology.questions,
    if fitting.size > 0 { fitting } else { one_away },
    observations,
  )
}

// Returns none when nothing that she can observe would divide the remaining types. If nothing
// matches, an answer may be wrong, so the near misses are the ones that remain.
pub fn next_question(typology: Typology, observations: [Observation]) -> Question? {
  claim is_next_question(result, typology, observations)
  claim if result is some(question) { is_answerable(question, observations) }

  var candidates = matching.matches(typology.types, observations)
  if candidates.is_empty() {
    candidates = matching.near_misses(typology.types, observations)
  }

  question_for(typology.questions, candidates, observations)
}

pub spec fn is_checking_question(
  asked: Question?,
  typology: Typology,
  observations: [Observation],
) -> Bool {
  fitting = typology.types.filter(pot => fits(pot, observations))
  one_away = typology.types.filter(pot => objections(pot, observations) == 1)
  is_best(asked, typology.questions, fitting + one_away, observations)
}

// Returns a question that could expose a wrong answer, because it divides the matches and the near
// misses taken together.
pub fn checking_question(typology: Typology, observations: [Observation]) -> Question? {
  claim is_checking_question(result, typology, observations)
  claim if result is some(question) { is_answerable(question, observations) }

  candidates = matching.matches(typology.types, observations)
    + matching.near_misses(typology.types, observations)
  question_for(typology.questions, candidates, observations)
}
