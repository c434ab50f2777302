// The type table and every fragment. All changes to them go through this module.
part dig/answers, dig/records, dig/revisions, dig/splits, dig/tags

import unicode { name_key }
import ./fragment { Count, Fragment, Grams, Name, Tag, forgets_no_tag, has_had, keeps_its_tags }
import ./matching { Observation, fits, is_put_right, match_names, objections, put_right, rules_out }
import ./mistake { Mistake }
import ./totals { has_same_layer_totals }
import ./typology { PotType, Topic, Typology }

pub type Dig { pub readonly typology: Typology, pub readonly fragments: List<Fragment> }
  // **True records.** A recorded fragment names exactly the types that fit its answers.
  claim every fragment in @fragments {
    if fragment.status is :recorded(names) {
      are_the_matches(names, @typology.types, fragment.observations)
    }
  }

  // **One label each.** So no fragment can be entered, and counted, twice.
  claim has_distinct_labels(@fragments)

pub fn Dig.new(take typology: Typology) -> Dig { Dig { typology, fragments: [] } }

spec fn has_label(fragment: Fragment, label: Str) -> Bool {
  name_key(fragment.tag.label) == name_key(label)
}

spec fn has_distinct_labels(fragments: [Fragment]) -> Bool {
  every later, fragment in fragments {
    every earlier in 0..later { not has_label(fragments[earlier], fragment.tag.label) }
  }
}

spec fn are_the_matches(names: Set<Text>, types: [PotType], observations: [Observation]) -> Bool {
  (every name in names {
    any pot in types { pot.name == name and fits(pot, observations) }
  })
    and every pot in types {
      if fits(pot, observations) { names.has(pot.name) }
    }
}

// True if the table and all of the other fragments are as they were.
pub spec fn changes_only(index: Int, was: Dig, now: Dig) -> Bool {
  identical(now.typology, was.typology)
    and now.fragments.size == was.fragments.size
    and every other, fragment in was.fragments {
      other == index or identical(now.fragments[other], fragment)
    }
}
