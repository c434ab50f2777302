// Adding, correcting and removing fragments, so that no two have the same label.
part of dig

// Puts new fragments at the end of the queue, or none of them if a label would be used twice.
pub fn Dig.add(edit self, tags: [Tag]) {
  spec extended = old @fragments + tags.map(tag => Fragment { tag })
  claim succeeds == has_distinct_labels(extended)
  claim identical(@typology, old @typology)
  claim identical(@fragments, if succeeds { extended } else { old @fragments })

  check_distinct(
    @fragments.map(fragment => fragment.tag.label[..]) + tags.map(tag => tag.label[..])
  )
  for tag in tags { @fragments.push(Fragment { tag }) }
}

pub fn Dig.retag(edit self, index: Size, take tag: Tag) {
  require index < @fragments.size

  claim fails == any other, fragment in old @fragments {
    other != index and has_label(fragment, (old tag).label)
  }

  claim if fails { identical(self, old self) }
  claim changes_only(index, old self, self)
  claim if succeeds {
    is_correction(old @fragments[index], @fragments[index], old tag)
  }

  // **No row of a tray becomes new again.**
  claim forgets_no_tag(old @fragments, @fragments)

  if tag == @fragments[index].tag { return }
  var labels = @fragments.map(fragment => fragment.tag.label[..])
  labels[index] = tag.label
  check_distinct(labels)
  edit fragment = @fragments[index]
  fragment.former_tags = fragment.all_tags()
  fragment.tag = tag
}

pub fn Dig.remove(edit self, index: Size) {
  require index < @fragments.size

  claim identical(@typology, old @typology)
    and identical(@fragments, (old @fragments).without(index))

  @fragments.remove(index)
}

pub fn Dig.find_label(self, label: Str) -> Size? {
  claim result == @fragments.find_where(fragment => has_label(fragment, label))

  key = name_key(label)
  @fragments.find_where(fragment => name_key(fragment.tag.label) == key)
}

fn check_distinct(labels: [Str]) {
  claim succeeds == every later, label in labels {
    every earlier in 0..later { name_key(labels[earlier]) != name_key(label) }
  }

  var seen = Set<Text>()
  for at, label in labels {
    invariant every key in seen {
      any earlier in 0..at { name_key(labels[earlier]) == key }
    }

    invariant every earlier in 0..at { seen.has(name_key(labels[earlier])) }

    if not seen.add(name_key(label)) {
      fail Mistake { message: "{label} is already in use as a label" }
    }
  }
}

// True if the fragment has the new tag, remembers any that it replaced, and keeps all else.
pub spec fn is_correction(was: Fragment, now: Fragment, new: Tag) -> Bool {
  identical(now, Fragment { ..was, tag: new, former_tags: now.former_tags }) and every tag: Tag {
    now.former_tags.has(tag) == (was.former_tags.has(tag) or (tag == was.tag and tag != new))
  }
}
