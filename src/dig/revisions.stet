// Requeuing the fragments whose matches a revised table changes.
part of dig

// Puts a revised table in force, and requeues each recorded fragment whose matches it changes.
pub fn Dig.revise(edit self, take typology: Typology) {
  claim identical(@typology, old typology) and @fragments.size == old @fragments.size
  claim every index, was in old @fragments {
    is_reconciled(was, @fragments[index], @typology.types)
  }

  self = Dig.reconciled(typology, replace(edit @fragments, []))
}

// Makes a dig of saved fragments. The table may have been revised since they were saved.
pub fn Dig.restore(take typology: Typology, take fragments: List<Fragment>) -> Dig {
  claim succeeds == has_distinct_labels(old fragments)
  claim if succeeds {
    identical(result.typology, old typology) and result.fragments.size == old fragments.size
  }

  claim if succeeds {
    every index, was in old fragments {
      is_reconciled(was, result.fragments[index], result.typology.types)
    }
  }

  check_distinct(fragments.map(fragment => fragment.tag.label[..]))
  Dig.reconciled(typology, fragments)
}

fn Dig.reconciled(take typology: Typology, take fragments: List<Fragment>) -> Dig {
  proved require has_distinct_labels(fragments)

  claim identical(result.typology, old typology) and result.fragments.size == old fragments.size
  claim every index, was in old fragments {
    is_reconciled(was, result.fragments[index], result.typology.types)
  }

  for edit fragment in fragments { requeue_if_changed(edit fragment, typology.types) }
  Dig { typology, fragments }
}

fn requeue_if_changed(edit fragment: Fragment, types: [PotType]) {
  claim is_reconciled(old fragment, fragment, types)

  if fragment.status is :recorded(names) and names != match_names(types, fragment.observations) {
    fragment.status = :requeued(names)
  }
}

// True if the fragment is as it was, except that it's requeued if its record no longer names just
// the matches.
pub spec fn is_reconciled(was: Fragment, now: Fragment, types: [PotType]) -> Bool {
  keeps_its_tags(was, now) and now.observations == was.observations and match was.status {
    :recorded(names) if not are_the_matches(names, types, was.observations) =>
      now.status is :requeued(_)
    else => identical(now.status, was.status)
  }
}
