// The queue, and the two ways to take a fragment off it: recording it, and picking its type.
part of dig

// Returns the first fragment in the queue from `start` on, going round to the top if need be.
pub fn Dig.next_queued(self, start: Size) -> Size? {
  require start <= @fragments.size

  claim if result is some(index) { index < @fragments.size and @fragments[index].is_queued() }
  claim (result is none) == every fragment in @fragments { not fragment.is_queued() }

  // No queued fragment is passed over, so skipping reaches them all.
  claim if result is some(index) {
    every other, fragment in @fragments {
      is_passed = if start <= index {
        start <= other < index
      } else {
        start <= other or other < index
      }

      not (is_passed and fragment.is_queued())
    }
  }

  if @fragments[start..].find_where(fragment => fragment.is_queued()) is some(offset) {
    return start + offset
  }

  @fragments.find_where(fragment => fragment.is_queued())
}

// Records the fragment as all of the types that match it, which takes it off the queue.
pub fn Dig.record(edit self, index: Size) {
  require index < @fragments.size

  claim changes_only(index, old self, self) and @fragments[index].status is :recorded(_)
  claim keeps_its_tags(old @fragments[index], @fragments[index])
  claim @fragments[index].observations == old @fragments[index].observations

  names = match_names(@typology.types, @fragments[index].observations)
  @fragments[index].status = :recorded(names)
}

// Puts right the one answer against a type, and records the fragment. Other types may fit it then
// too, which makes it ambiguous.
pub fn Dig.pick(edit self, index: Size, pot: PotType) {
  require index < @fragments.size and @typology.types.has(pot)
  require @fragments[index].observations.count(made => rules_out(made, pot)) == 1

  claim changes_only(index, old self, self)
  claim is_pick(old @fragments[index], @fragments[index], pot)

  // **Nothing else that she said is overruled,** by any of the types that it's recorded as.
  claim every other in @typology.types {
    if fits(other, @fragments[index].observations) {
      every made in old @fragments[index].observations {
        rules_out(made, pot) or not rules_out(made, other)
      }
    }
  }

  @set_observations(index, @fragments[index].observations.map(made => put_right(made, pot)))
  @record(index)
}

// True if just one answer was against the type, that one is put right where it stood, and the
// fragment's record names the type.
pub spec fn is_pick(was: Fragment, now: Fragment, pot: PotType) -> Bool {
  keeps_its_tags(was, now)
    and now.status is :recorded(names)
    and names.has(pot.name)
    and objections(pot, was.observations) == 1
    and now.observations.size == was.observations.size
    and every at, made in was.observations { is_put_right(made, now.observations[at], pot) }
}
