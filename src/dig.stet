// The type table and every fragment. All changes to them go through here.
import unicode { name_key }
import ./fragment { Count, Fragment, Grams, Name, Tag, forgets_no_tag, has_had, keeps_its_tags }
import ./matching { Observation, fits, is_put_right, match_names, objections, put_right, rules_out }
import ./sheet { Mistake }
import ./totals { has_same_layer_totals }
import ./typology { PotType, Topic, Typology }

pub type Dig { pub readonly typology: Typology, pub readonly fragments: List<Fragment> }
  // **True records.** A recorded fragment names exactly the types that fit its answers.
  claim every fragment in @fragments {
    if fragment.status is :recorded(names) {
      are_the_matches(names, @typology.types, fragment.observations)
    }
  }

  // **One label each.** So no fragment can be entered, and counted, twice.
  claim has_distinct_labels(@fragments)

spec fn has_label(fragment: Fragment, label: Str) -> Bool {
  name_key(fragment.tag.label) == name_key(label)
}

spec fn has_distinct_labels(fragments: [Fragment]) -> Bool {
  every later, fragment in fragments {
    every earlier in 0..later { not has_label(fragments[earlier], fragment.tag.label) }
  }
}

spec fn are_the_matches(names: Set<Text>, types: [PotType], observations: [Observation]) -> Bool {
  (every name in names {
    any pot in types { pot.name == name and fits(pot, observations) }
  })
    and every pot in types {
      if fits(pot, observations) { names.has(pot.name) }
    }
}

// True if the table and all of the other fragments are as they were.
pub spec fn changes_only(index: Int, was: Dig, now: Dig) -> Bool {
  identical(now.typology, was.typology)
    and now.fragments.size == was.fragments.size
    and every other, fragment in was.fragments {
      other == index or identical(now.fragments[other], fragment)
    }
}

pub fn Dig.new(take typology: Typology) -> Dig { Dig { typology, fragments: [] } }

fn check_distinct(labels: [Str]) {
  claim succeeds == every later, label in labels {
    every earlier in 0..later { name_key(labels[earlier]) != name_key(label) }
  }

  var seen = Set<Text>()
  for at, label in labels {
    invariant every key in seen {
      any earlier in 0..at { name_key(labels[earlier]) == key }
    }

    invariant every earlier in 0..at { seen.has(name_key(labels[earlier])) }

    if not seen.add(name_key(label)) {
      fail Mistake { message: "{label} is already in use as a label" }
    }
  }
}

// Puts new fragments at the end of the queue, or none of them if a label would be used twice.
pub fn Dig.add(edit self, tags: [Tag]) {
  spec extended = old @fragments + tags.map(tag => Fragment { tag })
  claim succeeds == has_distinct_labels(extended)
  claim identical(@typology, old @typology)
  claim identical(@fragments, if succeeds { extended } else { old @fragments })

  check_distinct(
    @fragments.map(fragment => fragment.tag.label[..]) + tags.map(tag => tag.label[..])
  )
  for tag in tags { @fragments.push(Fragment { tag }) }
}

pub fn Dig.retag(edit self, index: Size, take tag: Tag) {
  require index < @fragments.size

  claim fails == any other, fragment in old @fragments {
    other != index and has_label(fragment, (old tag).label)
  }

  claim if fails { identical(self, old self) }
  claim changes_only(index, old self, self)
  claim if succeeds {
    is_correction(old @fragments[index], @fragments[index], old tag)
  }

  // **No row of a tray becomes new again.**
  claim forgets_no_tag(old @fragments, @fragments)

  if tag == @fragments[index].tag { return }
  var labels = @fragments.map(fragment => fragment.tag.label[..])
  labels[index] = tag.label
  check_distinct(labels)
  edit fragment = @fragments[index]
  fragment.former_tags = fragment.all_tags()
  fragment.tag = tag
}

// True if the fragment has the new tag, remembers any that it replaced, and keeps all else.
pub spec fn is_correction(was: Fragment, now: Fragment, new: Tag) -> Bool {
  identical(now, Fragment { ..was, tag: new, former_tags: now.former_tags }) and every tag: Tag {
    now.former_tags.has(tag) == (was.former_tags.has(tag) or (tag == was.tag and tag != new))
  }
}

pub fn Dig.remove(edit self, index: Size) {
  require index < @fragments.size

  claim identical(@typology, old @typology)
    and identical(@fragments, (old @fragments).without(index))

  @fragments.remove(index)
}

// Takes some sherds out of a fragment, and puts them in a new one just before it.
pub fn Dig.split(edit self, index: Size, label: Name, count: Count, grams: Grams) {
  require index < @fragments.size

  spec was = old @fragments[index]
  claim succeeds
    == (count < was.tag.count
      and grams <= was.tag.grams
      and every fragment in old @fragments { not has_label(fragment, label) })
  claim if fails { identical(self, old self) }
  claim identical(@typology, old @typology)
  claim if succeeds {
    is_split(old @fragments, @fragments, index, Tag { label, layer: was.tag.layer, grams, count })
  }

  // **No sherd or gram is made or lost.**
  claim has_same_layer_totals(old @fragments, @fragments)

  // **No row of a tray becomes new again.** Each half remembers just the tags that the fragment has
  // had.
  claim forgets_no_tag(old @fragments, @fragments)
  claim if succeeds {
    every tag: Tag {
      @fragments[index].former_tags.has(tag) == has_had(was, tag)
        and @fragments[index + 1].former_tags.has(tag) == has_had(was, tag)
    }
  }

  whole = copy @fragments[index]
  check_distinct(@fragments.map(fragment => fragment.tag.label[..]) + [label[..]])
  if count >= whole.tag.count {
    fail Mistake { message: "at least one sherd has to stay in the bag" }
  }

  if grams > whole.tag.grams {
    fail Mistake { message: "the weight is more than the bag's" }
  }

  former_tags = whole.all_tags()
  left = Tag { ..whole.tag, count: whole.tag.count - count, grams: whole.tag.grams - grams }
  taken = Tag { label, layer: whole.tag.layer, grams, count }
  @fragments[index] = Fragment { ..whole, tag: left, former_tags }
  @fragments.insert(index, Fragment { tag: taken, observations: whole.observations, former_tags })
}

// True if `taken` has come out of the fragment at `index`, which keeps all else, and waits just
// before it with the same answers. The other fragments are as they were.
pub spec fn is_split(was: [Fragment], now: [Fragment], index: Int, taken: Tag) -> Bool {
  (some(whole), some(new), some(rest)) =
    (was.get(index), now.get(index), now.get(index + 1)) else return false
  identical(now[..index], was[..index])
    and identical(now[index + 2..], was[index + 1..])
    and new.tag == taken
    and new.observations == whole.observations
    and new.status is :waiting
    and differs_by(whole, rest, taken)
}

// True if the two are one fragment, with and without the count and the weight of `part`.
spec fn differs_by(whole: Fragment, rest: Fragment, part: Tag) -> Bool {
  whole.tag.count == rest.tag.count + part.count
    and whole.tag.grams.units == rest.tag.grams.units + part.grams.units
    and whole.tag.label == rest.tag.label
    and whole.tag.layer == rest.tag.layer
    and whole.observations == rest.observations
    and identical(whole.status, rest.status)
}

// Tips the fragment at `from` into the one at `into`.
pub fn Dig.join(edit self, from: Size, into: Size) {
  require from < @fragments.size and into < @fragments.size

  spec tipped = old @fragments[from]
  spec place = if into > from { into - 1 } else { into }
  claim succeeds == (from != into and can_be_joined(tipped, old @fragments[into]))
  claim if fails { identical(self, old self) }
  claim identical(@typology, old @typology)
  claim if succeeds { is_join(old @fragments, @fragments, from, into) }

  // **No sherd or gram is made or lost.**
  claim has_same_layer_totals(old @fragments, @fragments)

  // **Nothing that she saw is overridden,** in either fragment.
  claim if succeeds {
    every made in tipped.observations + old @fragments[into].observations {
      if made.answer is :saw(_) { @fragments[place].observations.has(made) }
    }
  }

  // **No row of a tray becomes new again.** The fragment remembers just the tags that either has
  // had.
  claim forgets_no_tag(old @fragments, @fragments)
  claim if succeeds {
    every tag: Tag {
      @fragments[place].former_tags.has(tag)
        == (has_had(tipped, tag) or has_had(old @fragments[into], tag))
    }
  }

  if from == into { fail Mistake { message: "a bag can't be joined to itself" } }
  @fragments[into] = joined(@fragments[from], @fragments[into])
  @fragments.remove(from)
}

spec fn can_be_joined(tipped: Fragment, target: Fragment) -> Bool {
  name_key(tipped.tag.layer) == name_key(target.tag.layer)
    and tipped.tag.count + target.tag.count <= 999_999
    and tipped.tag.grams.units + target.tag.grams.units <= Int.max_value()
    and every made in tipped.observations {
      made.answer is :cant_tell or any other in target.observations { is_same_answer(made, other) }
    }
}

spec fn is_same_answer(one: Observation, other: Observation) -> Bool {
  one.topic == other.topic and match (one.answer, other.answer) {
    (:none_of(these), :none_of(those)) => (every value in these { those.has(value) })
      and every value in those { these.has(value) }
    else => one.answer == other.answer
  }
}

// True if the fragment at `from` has gone, and the one at `into` has gained its count and its
// weight. The other fragments are as they were.
pub spec fn is_join(was: [Fragment], now: [Fragment], from: Int, into: Int) -> Bool {
  tipped = was.get(from) else return false
  now.size == was.size - 1 and every at, fragment in now {
    place = if at < from { at } else { at + 1 }
    if place == into {
      differs_by(fragment, was[place], tipped.tag)
    } else {
      identical(fragment, was[place])
    }
  }
}

fn joined(tipped: Fragment, target: Fragment) -> Fragment {
  claim if succeeds {
    every tag: Tag {
      result.former_tags.has(tag) == (has_had(tipped, tag) or has_had(target, tag))
    }
  }

  // No type that she had ruled out for the tipped sherds can be recorded for them.
  claim if succeeds {
    every pot: PotType {
      if fits(pot, result.observations) { fits(pot, tipped.observations) }
    }
  }

  if name_key(tipped.tag.layer) != name_key(target.tag.layer) {
    fail Mistake { message: "{target.tag.label} is in another layer" }
  }

  if not tipped.observations.all(made => is_matched(made, target.observations)) {
    fail Mistake { message: "{target.tag.label} doesn't have all of this bag's answers" }
  }

  count = Count.of(target.tag.count + tipped.tag.count)
    else fail Mistake { message: "the count would be too large" }
  grams = target.tag.grams.checked_add(tipped.tag.grams)
    else fail Mistake { message: "the weight would be too large" }
  Fragment {
    ..target,
    tag: Tag { ..target.tag, count, grams },
    former_tags: target.all_tags().union(tipped.all_tags()),
  }
}

// True if `others` has this answer, or doesn't need to.
fn is_matched(made: Observation, others: [Observation]) -> Bool {
  claim result == (made.answer is :cant_tell or any other in others { is_same_answer(made, other) })

  match made.answer {
    :cant_tell => true
    :saw(_) => others.has(made)
    // These are in the table's order, and its rows may have been moved between the two answers.
    :none_of(offered) => others.any(other => {
      other.topic == made.topic
        and other.answer is :none_of(values)
        and Set.of(values) == Set.of(offered)
    })
  }
}

// Adds an answer, or replaces the earlier one to that question.
pub fn Dig.answer(edit self, index: Size, observation: Observation) {
  require index < @fragments.size

  spec was = old @fragments[index].observations
  claim changes_only(index, old self, self)
  claim changes_only_answers(old @fragments[index], @fragments[index])
  claim @fragments[index].observations
    == match was.find_where(earlier => earlier.topic == observation.topic) {
      none => was + [observation]
      some(at) if was[at] == observation => was
      some(at) if observation.answer == :saw("yes") => was.with_item_at(at, observation)
      some(at) => was.with_item_at(at, observation)
        .filter(kept => not depends_on(kept, observation.topic, @typology))
    }

  // **No answer is lost,** unless it's to this question, or needs the very part that this denies.
  claim every earlier in was {
    @fragments[index].observations.has(earlier)
      or earlier.topic == observation.topic
      or (observation.answer != :saw("yes") and depends_on(earlier, observation.topic, @typology))
  }

  // Repeating an answer changes nothing.
  claim if was.first_where(earlier => earlier.topic == observation.topic) == observation {
    identical(@fragments[index], old @fragments[index])
  }

  var observations = copy @fragments[index].observations
  if observations.find_where(earlier => earlier.topic == observation.topic) is some(at) {
    if observations[at] == observation { return }
    observations[at] = observation
    if observation.answer != :saw("yes") {
      drop_dependents(edit observations, observation.topic, @typology)
    }
  } else {
    observations.push(observation)
  }

  @set_observations(index, observations)
}

// Removes the answer at `at`, and those that it led to. An earlier one stays, even if a revised
// table has since made it depend on this one.
pub fn Dig.take_back(edit self, index: Size, at: Size) {
  require index < @fragments.size and at < @fragments[index].observations.size

  claim changes_only(index, old self, self)
  claim changes_only_answers(old @fragments[index], @fragments[index])
  claim @fragments[index].observations
    == without_answer(old @fragments[index].observations, at, @typology)

  observations = @fragments[index].observations
  var later = copy observations[at + 1..]
  drop_dependents(edit later, observations[at].topic, @typology)
  @set_observations(index, observations[..at] + later)
}

pub spec fn without_answer(
  observations: [Observation],
  at: Int,
  typology: Typology,
) -> [Observation] {
  removed = observations.get(at) else return observations
  observations[..at]
    + observations[at + 1..].filter(kept => not depends_on(kept, removed.topic, typology))
}

// True if `topic` asks about a part, and the observation is from a column that needs that part.
spec fn depends_on(observation: Observation, topic: Topic, typology: Typology) -> Bool {
  topic is :part(part) and any question in typology.questions {
    question.topic == observation.topic and question.needs == some(part)
  }
}

// True if the tags are the same, and so is the status, except that other answers lose it its
// record.
pub spec fn changes_only_answers(was: Fragment, now: Fragment) -> Bool {
  keeps_its_tags(was, now)
    and if was.status is :recorded(_) and now.observations != was.observations {
      now.status is :waiting
    } else {
      identical(now.status, was.status)
    }
}

// If there's no rim after all, what she said about the rim can't stand.
fn drop_dependents(edit observations: List<Observation>, topic: Topic, typology: Typology) {
  claim observations == (old observations).filter(kept => not depends_on(kept, topic, typology))

  :part(part) = topic else return
  observations.retain(observation => not typology.questions.any(question => {
    question.topic == observation.topic and question.needs == some(part)
  }))
}

// A fragment whose answers change has to be recorded again.
fn Dig.set_observations(edit self, index: Size, take observations: List<Observation>) {
  require index < @fragments.size

  edit fragment = @fragments[index]
  if observations == fragment.observations { return }
  if fragment.status is :recorded(_) { fragment.status = :waiting }
  fragment.observations = observations
}

// Records the fragment as all of the types that match it, which takes it off the queue.
pub fn Dig.record(edit self, index: Size) {
  require index < @fragments.size

  claim changes_only(index, old self, self) and @fragments[index].status is :recorded(_)
  claim keeps_its_tags(old @fragments[index], @fragments[index])
  claim @fragments[index].observations == old @fragments[index].observations

  names = match_names(@typology.types, @fragments[index].observations)
  @fragments[index].status = :recorded(names)
}

// Puts right the one answer against a type, and records the fragment. Other types may fit it then
// too, which makes it ambiguous.
pub fn Dig.pick(edit self, index: Size, pot: PotType) {
  require index < @fragments.size and @typology.types.has(pot)
  require @fragments[index].observations.count(made => rules_out(made, pot)) == 1

  claim changes_only(index, old self, self)
  claim is_pick(old @fragments[index], @fragments[index], pot)

  // **Nothing else that she said is overruled,** by any of the types that it's recorded as.
  claim every other in @typology.types {
    if fits(other, @fragments[index].observations) {
      every made in old @fragments[index].observations {
        rules_out(made, pot) or not rules_out(made, other)
      }
    }
  }

  @set_observations(index, @fragments[index].observations.map(made => put_right(made, pot)))
  @record(index)
}

// True if just one answer was against the type, that one is put right where it stood, and the
// fragment's record names the type.
pub spec fn is_pick(was: Fragment, now: Fragment, pot: PotType) -> Bool {
  keeps_its_tags(was, now)
    and now.status is :recorded(names)
    and names.has(pot.name)
    and objections(pot, was.observations) == 1
    and now.observations.size == was.observations.size
    and every at, made in was.observations { is_put_right(made, now.observations[at], pot) }
}

pub fn Dig.find_label(self, label: Str) -> Size? {
  claim result == @fragments.find_where(fragment => has_label(fragment, label))

  key = name_key(label)
  @fragments.find_where(fragment => name_key(fragment.tag.label) == key)
}

// Returns the first fragment in the queue from `start` on, going round to the top if need be.
pub fn Dig.next_queued(self, start: Size) -> Size? {
  require start <= @fragments.size

  claim if result is some(index) { index < @fragments.size and @fragments[index].is_queued() }
  claim (result is none) == every fragment in @fragments { not fragment.is_queued() }

  // No queued fragment is passed over, so skipping reaches them all.
  claim if result is some(index) {
    every other, fragment in @fragments {
      is_passed = if start <= index {
        start <= other < index
      } else {
        start <= other or other < index
      }

      not (is_passed and fragment.is_queued())
    }
  }

  if @fragments[start..].find_where(fragment => fragment.is_queued()) is some(offset) {
    return start + offset
  }

  @fragments.find_where(fragment => fragment.is_queued())
}

// Puts a revised table in force, and requeues each recorded fragment whose matches it changes.
pub fn Dig.revise(edit self, take typology: Typology) {
  claim identical(@typology, old typology) and @fragments.size == old @fragments.size
  claim every index, was in old @fragments {
    is_reconciled(was, @fragments[index], @typology.types)
  }

  self = Dig.reconciled(typology, replace(edit @fragments, []))
}

// Makes a dig of saved fragments. The table may have been revised since they were saved.
pub fn Dig.restore(take typology: Typology, take fragments: List<Fragment>) -> Dig {
  claim succeeds == has_distinct_labels(old fragments)
  claim if succeeds {
    identical(result.typology, old typology) and result.fragments.size == old fragments.size
  }

  claim if succeeds {
    every index, was in old fragments {
      is_reconciled(was, result.fragments[index], result.typology.types)
    }
  }

  check_distinct(fragments.map(fragment => fragment.tag.label[..]))
  Dig.reconciled(typology, fragments)
}

fn Dig.reconciled(take typology: Typology, take fragments: List<Fragment>) -> Dig {
  proved require has_distinct_labels(fragments)

  claim identical(result.typology, old typology) and result.fragments.size == old fragments.size
  claim every index, was in old fragments {
    is_reconciled(was, result.fragments[index], result.typology.types)
  }

  for edit fragment in fragments { requeue_if_changed(edit fragment, typology.types) }
  Dig { typology, fragments }
}

// True if the fragment is as it was, except that it's requeued if its record no longer names just
// the matches.
pub spec fn is_reconciled(was: Fragment, now: Fragment, types: [PotType]) -> Bool {
  keeps_its_tags(was, now) and now.observations == was.observations and match was.status {
    :recorded(names) if not are_the_matches(names, types, was.observations) =>
      now.status is :requeued(_)
    else => identical(now.status, was.status)
  }
}

fn requeue_if_changed(edit fragment: Fragment, types: [PotType]) {
  claim is_reconciled(old fragment, fragment, types)

  if fragment.status is :recorded(names) and names != match_names(types, fragment.observations) {
    fragment.status = :requeued(names)
  }
}
