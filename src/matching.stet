// Which types fit what has been observed of a fragment.
import ./typology { PotType, Topic }

// `none_of` lists the choices that were offered, so it doesn't rule out a value that's added later.
pub type Answer = saw(Text) | none_of(List<Text>) | cant_tell

pub data Observation { topic: Topic, answer: Answer }

pub fn rules_out(observation: Observation, pot: PotType) -> Bool {
  // A type is ruled out only if its row lists values, and the answer is at odds with each of them.
  claim result
    == (observation.topic is :feature(feature)
      and pot.values.get(feature) is some(values)
      and match observation.answer {
        :saw(seen) => every value in values { value != seen }
        :none_of(offered) => every value in values { offered.has(value) }
        :cant_tell => false
      })

  :feature(feature) = observation.topic else return false
  values = pot.values.get(feature) else return false
  match observation.answer {
    :saw(seen) => not values.has(seen)
    :none_of(offered) => values.all(value => offered.has(value))
    :cant_tell => false
  }
}

pub spec fn fits(pot: PotType, observations: [Observation]) -> Bool {
  every observation in observations { not rules_out(observation, pot) }
}

pub spec fn objections(pot: PotType, observations: [Observation]) -> Int {
  observations.count(observation => rules_out(observation, pot))
}

// Returns the types that no answer rules out.
pub fn matches(types: [PotType], observations: [Observation]) -> List<PotType> {
  claim identical(result, types.filter(pot => fits(pot, observations)))

  types.filter(pot => not observations.any(observation => rules_out(observation, pot)))
}

// Returns the names of the `matches`, without copying their rows.
pub fn match_names(types: [PotType], observations: [Observation]) -> Set<Text> {
  claim every name in result {
    any pot in types { pot.name == name and fits(pot, observations) }
  }

  claim every pot in types {
    if fits(pot, observations) { result.has(pot.name) }
  }

  var names = Set<Text>()
  for pot in types {
    if not observations.any(observation => rules_out(observation, pot)) { names.add(pot.name) }
  }

  names
}

// Returns the types that are one answer away, which are those that exactly one answer rules out.
pub fn near_misses(types: [PotType], observations: [Observation]) -> List<PotType> {
  claim identical(result, types.filter(pot => objections(pot, observations) == 1))

  types.filter(pot => observations.count(observation => rules_out(observation, pot)) == 1)
}

// Returns the answer as it would have to be for the type to fit it.
pub fn put_right(observation: Observation, pot: PotType) -> Observation {
  claim is_put_right(observation, result, pot) and not rules_out(result, pot)

  if not rules_out(observation, pot) { return observation }
  :feature(feature) = observation.topic else panic("only a feature rules out a type")
  answer: Answer = if pot.values[feature] is [only] { :saw(only) } else { :cant_tell }
  Observation { ..observation, answer }
}

// Only an answer against the type changes. It becomes the type's value, if it has just one.
pub spec fn is_put_right(was: Observation, now: Observation, pot: PotType) -> Bool {
  if not rules_out(was, pot) { return now == was }
  now.topic == was.topic
    and was.topic is :feature(feature)
    and pot.values.get(feature) is some(values)
    and if values.size == 1 { now.answer == :saw(values[0]) } else { now.answer is :cant_tell }
}

// **Can't tell.** Wherever such an answer comes among the others, it changes neither the matches
// nor the near misses.
pub proof fn unknown_answer_eliminates_nothing(
  types: [PotType],
  earlier: [Observation],
  unknown: Observation,
  later: [Observation],
) {
  require unknown.answer is :cant_tell and earlier.size + later.size < 1 << 48

  claim identical(matches(types, earlier + [unknown] + later), matches(types, earlier + later))
  claim identical(
    near_misses(types, earlier + [unknown] + later),
    near_misses(types, earlier + later),
  )

  spec given = earlier + [unknown] + later
  spec omitted = earlier + later
  prove every pot in types { objections(pot, given) == objections(pot, omitted) }

  filter_same(types, pot => fits(pot, given), pot => fits(pot, omitted))
}

// `truth` has the value that a fragment really shows for each trait.
spec fn could_be(truth: Map<Text, Text>, pot: PotType) -> Bool {
  every feature, values in pot.values { truth.get(feature) is some(value) and values.has(value) }
}

spec fn is_true(observation: Observation, truth: Map<Text, Text>) -> Bool {
  :feature(feature) = observation.topic else return true
  value = truth.get(feature) else return true
  match observation.answer {
    :saw(seen) => seen == value
    :none_of(offered) => not offered.has(value)
    :cant_tell => true
  }
}

// **One mistake.** If every answer but the one at `slip` is true of the fragment, its real type is
// a match or a near miss. It's a match if that answer is true as well.
pub proof fn one_mistake_never_hides_the_type(
  types: [PotType],
  real: PotType,
  truth: Map<Text, Text>,
  observations: [Observation],
  slip: Size,
) {
  require types.has(real) and could_be(truth, real) and slip < observations.size
  require every at, observation in observations { at == slip or is_true(observation, truth) }

  claim matches(types, observations).has(real) or near_misses(types, observations).has(real)
  claim if is_true(observations[slip], truth) { matches(types, observations).has(real) }

  prove every observation in observations {
    if is_true(observation, truth) { not rules_out(observation, real) }
  }

  count_differs_at(observations, slip, observation => rules_out(observation, real), _ => false)
}
