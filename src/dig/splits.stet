// Splitting a fragment in two, and joining two into one.
part of dig

// Takes some sherds out of a fragment, and puts them in a new one just before it.
pub fn Dig.split(edit self, index: Size, label: Name, count: Count, grams: Grams) {
  require index < @fragments.size

  spec was = old @fragments[index]
  claim succeeds
    == (count < was.tag.count
      and grams <= was.tag.grams
      and every fragment in old @fragments { not has_label(fragment, label) })
  claim if fails { identical(self, old self) }
  claim identical(@typology, old @typology)
  claim if succeeds {
    is_split(old @fragments, @fragments, index, Tag { label, layer: was.tag.layer, grams, count })
  }

  // **No sherd or gram is made or lost.**
  claim has_same_layer_totals(old @fragments, @fragments)

  // **No row of a tray becomes new again.** Each half remembers just the tags that the fragment has
  // had.
  claim forgets_no_tag(old @fragments, @fragments)
  claim if succeeds {
    every tag: Tag {
      @fragments[index].former_tags.has(tag) == has_had(was, tag)
        and @fragments[index + 1].former_tags.has(tag) == has_had(was, tag)
    }
  }

  whole = copy @fragments[index]
  check_distinct(@fragments.map(fragment => fragment.tag.label[..]) + [label[..]])
  if count >= whole.tag.count {
    fail Mistake { message: "at least one sherd has to stay in the bag" }
  }

  if grams > whole.tag.grams {
    fail Mistake { message: "the weight is more than the bag's" }
  }

  former_tags = whole.all_tags()
  left = Tag { ..whole.tag, count: whole.tag.count - count, grams: whole.tag.grams - grams }
  taken = Tag { label, layer: whole.tag.layer, grams, count }
  @fragments[index] = Fragment { ..whole, tag: left, former_tags }
  @fragments.insert(index, Fragment { tag: taken, observations: whole.observations, former_tags })
}

// Tips the fragment at `from` into the one at `into`.
pub fn Dig.join(edit self, from: Size, into: Size) {
  require from < @fragments.size and into < @fragments.size

  spec tipped = old @fragments[from]
  spec place = if into > from { into - 1 } else { into }
  claim succeeds == (from != into and can_be_joined(tipped, old @fragments[into]))
  claim if fails { identical(self, old self) }
  claim identical(@typology, old @typology)
  claim if succeeds { is_join(old @fragments, @fragments, from, into) }

  // **No sherd or gram is made or lost.**
  claim has_same_layer_totals(old @fragments, @fragments)

  // **Nothing that she saw is overridden,** in either fragment.
  claim if succeeds {
    every made in tipped.observations + old @fragments[into].observations {
      if made.answer is :saw(_) { @fragments[place].observations.has(made) }
    }
  }

  // **No row of a tray becomes new again.** The fragment remembers just the tags that either has
  // had.
  claim forgets_no_tag(old @fragments, @fragments)
  claim if succeeds {
    every tag: Tag {
      @fragments[place].former_tags.has(tag)
        == (has_had(tipped, tag) or has_had(old @fragments[into], tag))
    }
  }

  if from == into { fail Mistake { message: "a bag can't be joined to itself" } }
  @fragments[into] = joined(@fragments[from], @fragments[into])
  @fragments.remove(from)
}

fn joined(tipped: Fragment, target: Fragment) -> Fragment {
  claim if succeeds {
    every tag: Tag {
      result.former_tags.has(tag) == (has_had(tipped, tag) or has_had(target, tag))
    }
  }

  // No type that she had ruled out for the tipped sherds can be recorded for them.
  claim if succeeds {
    every pot: PotType {
      if fits(pot, result.observations) { fits(pot, tipped.observations) }
    }
  }

  if name_key(tipped.tag.layer) != name_key(target.tag.layer) {
    fail Mistake { message: "{target.tag.label} is in another layer" }
  }

  if not tipped.observations.all(made => is_matched(made, target.observations)) {
    fail Mistake { message: "{target.tag.label} doesn't have all of this bag's answers" }
  }

  count = Count.of(target.tag.count + tipped.tag.count)
    else fail Mistake { message: "the count would be too large" }
  grams = target.tag.grams.checked_add(tipped.tag.grams)
    else fail Mistake { message: "the weight would be too large" }
  Fragment {
    ..target,
    tag: Tag { ..target.tag, count, grams },
    former_tags: target.all_tags().union(tipped.all_tags()),
  }
}

// True if `others` has this answer, or doesn't need to.
fn is_matched(made: Observation, others: [Observation]) -> Bool {
  claim result == (made.answer is :cant_tell or any other in others { is_same_answer(made, other) })

  match made.answer {
    :cant_tell => true
    :saw(_) => others.has(made)
    // These are in the table's order, and its rows may have been moved between the two answers.
    :none_of(offered) => others.any(other => {
      other.topic == made.topic
        and other.answer is :none_of(values)
        and Set.of(values) == Set.of(offered)
    })
  }
}

// True if `taken` has come out of the fragment at `index`, which keeps all else, and waits just
// before it with the same answers. The other fragments are as they were.
pub spec fn is_split(was: [Fragment], now: [Fragment], index: Int, taken: Tag) -> Bool {
  (some(whole), some(new), some(rest)) =
    (was.get(index), now.get(index), now.get(index + 1)) else return false
  identical(now[..index], was[..index])
    and identical(now[index + 2..], was[index + 1..])
    and new.tag == taken
    and new.observations == whole.observations
    and new.status is :waiting
    and differs_by(whole, rest, taken)
}

// True if the fragment at `from` has gone, and the one at `into` has gained its count and its
// weight. The other fragments are as they were.
pub spec fn is_join(was: [Fragment], now: [Fragment], from: Int, into: Int) -> Bool {
  tipped = was.get(from) else return false
  now.size == was.size - 1 and every at, fragment in now {
    place = if at < from { at } else { at + 1 }
    if place == into {
      differs_by(fragment, was[place], tipped.tag)
    } else {
      identical(fragment, was[place])
    }
  }
}

// True if the two are one fragment, with and without the count and the weight of `part`.
spec fn differs_by(whole: Fragment, rest: Fragment, part: Tag) -> Bool {
  whole.tag.count == rest.tag.count + part.count
    and whole.tag.grams.units == rest.tag.grams.units + part.grams.units
    and whole.tag.label == rest.tag.label
    and whole.tag.layer == rest.tag.layer
    and whole.observations == rest.observations
    and identical(whole.status, rest.status)
}

spec fn can_be_joined(tipped: Fragment, target: Fragment) -> Bool {
  name_key(tipped.tag.layer) == name_key(target.tag.layer)
    and tipped.tag.count + target.tag.count <= 999_999
    and tipped.tag.grams.units + target.tag.grams.units <= Int.max_value()
    and every made in tipped.observations {
      made.answer is :cant_tell or any other in target.observations { is_same_answer(made, other) }
    }
}

spec fn is_same_answer(one: Observation, other: Observation) -> Bool {
  one.topic == other.topic and match (one.answer, other.answer) {
    (:none_of(these), :none_of(those)) => (every value in these { those.has(value) })
      and every value in those { these.has(value) }
    else => one.answer == other.answer
  }
}
