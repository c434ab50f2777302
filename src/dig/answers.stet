// Giving an answer, and taking one back.
part of dig

// Adds an answer, or replaces the earlier one to that question.
pub fn Dig.answer(edit self, index: Size, observation: Observation) {
  require index < @fragments.size

  spec was = old @fragments[index].observations
  claim changes_only(index, old self, self)
  claim changes_only_answers(old @fragments[index], @fragments[index])
  claim @fragments[index].observations
    == match was.find_where(earlier => earlier.topic == observation.topic) {
      none => was + [observation]
      some(at) if was[at] == observation => was
      some(at) if observation.answer == :saw("yes") => was.with_item_at(at, observation)
      some(at) => was.with_item_at(at, observation)
        .filter(kept => not depends_on(kept, observation.topic, @typology))
    }

  // **No answer is lost,** unless it's to this question, or needs the very part that this denies.
  claim every earlier in was {
    @fragments[index].observations.has(earlier)
      or earlier.topic == observation.topic
      or (observation.answer != :saw("yes") and depends_on(earlier, observation.topic, @typology))
  }

  // Repeating an answer changes nothing.
  claim if was.first_where(earlier => earlier.topic == observation.topic) == observation {
    identical(@fragments[index], old @fragments[index])
  }

  var observations = copy @fragments[index].observations
  if observations.find_where(earlier => earlier.topic == observation.topic) is some(at) {
    if observations[at] == observation { return }
    observations[at] = observation
    if observation.answer != :saw("yes") {
      drop_dependents(edit observations, observation.topic, @typology)
    }
  } else {
    observations.push(observation)
  }

  @set_observations(index, observations)
}

// Removes the answer at `at`, and those that it led to. An earlier one stays, even if a revised
// table has since made it depend on this one.
pub fn Dig.take_back(edit self, index: Size, at: Size) {
  require index < @fragments.size and at < @fragments[index].observations.size

  claim changes_only(index, old self, self)
  claim changes_only_answers(old @fragments[index], @fragments[index])
  claim @fragments[index].observations
    == without_answer(old @fragments[index].observations, at, @typology)

  observations = @fragments[index].observations
  var later = copy observations[at + 1..]
  drop_dependents(edit later, observations[at].topic, @typology)
  @set_observations(index, observations[..at] + later)
}

// If there's no rim after all, what she said about the rim can't stand.
fn drop_dependents(edit observations: List<Observation>, topic: Topic, typology: Typology) {
  claim observations == (old observations).filter(kept => not depends_on(kept, topic, typology))

  :part(part) = topic else return
  observations.retain(observation => not typology.questions.any(question => {
    question.topic == observation.topic and question.needs == some(part)
  }))
}

// A fragment whose answers change has to be recorded again.
fn Dig.set_observations(edit self, index: Size, take observations: List<Observation>) {
  require index < @fragments.size

  edit fragment = @fragments[index]
  if observations == fragment.observations { return }
  if fragment.status is :recorded(_) { fragment.status = :waiting }
  fragment.observations = observations
}

pub spec fn without_answer(
  observations: [Observation],
  at: Int,
  typology: Typology,
) -> [Observation] {
  removed = observations.get(at) else return observations
  observations[..at]
    + observations[at + 1..].filter(kept => not depends_on(kept, removed.topic, typology))
}

// True if `topic` asks about a part, and the observation is from a column that needs that part.
spec fn depends_on(observation: Observation, topic: Topic, typology: Typology) -> Bool {
  topic is :part(part) and any question in typology.questions {
    question.topic == observation.topic and question.needs == some(part)
  }
}

// True if the tags are the same, and so is the status, except that other answers lose it its
// record.
pub spec fn changes_only_answers(was: Fragment, now: Fragment) -> Bool {
  keeps_its_tags(was, now)
    and if was.status is :recorded(_) and now.observations != was.observations {
      now.status is :waiting
    } else {
      identical(now.status, was.status)
    }
}
