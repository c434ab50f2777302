// A fragment is a bag of one or more sherds, with how far its identification has got.
import json { Json }
import unicode
import ./matching { Observation }
import ./mistake { Mistake }

pub type Name = Text where not it.is_blank(), "can't be blank"

pub type Hundredths = Decimal(2)
pub type Grams = Hundredths where 0 <= it

const max_count = 999_999
pub type Count = Int where 1 <= it <= max_count

// What's written on a fragment's bag. Its sherds are weighed together.
pub data Tag { label: Name, layer: Name, grams: Grams, count: Count = 1 }

// A record names every type that matched: one, several if it's ambiguous, or none. A fragment that
// was `requeued` remembers the record that it lost.
pub type Status = waiting | recorded(Set<Text>) | requeued(Set<Text>)

pub data Fragment {
  tag: Tag,
  observations: List<Observation> = [],
  status: Status = :waiting,
  // The tags that this fragment, and every fragment that it came of, had just before a correction,
  // a split or a join.
  former_tags: Set<Tag> = Set(),
}

pub Fragment is Json { is_saved = true }

pub fn Fragment.is_queued(self) -> Bool { @status is not :recorded(_) }

// A fragment that comes of this one takes these as its former tags.
pub fn Fragment.all_tags(self) -> Set<Tag> {
  claim every tag: Tag { result.has(tag) == has_had(self, tag) }

  @former_tags.union(Set.of([@tag]))
}

pub spec fn has_had(fragment: Fragment, tag: Tag) -> Bool {
  fragment.tag == tag or fragment.former_tags.has(tag)
}

pub spec fn keeps_its_tags(was: Fragment, now: Fragment) -> Bool {
  now.tag == was.tag and identical(now.former_tags, was.former_tags)
}

pub spec fn accounts_for(fragments: [Fragment], tag: Tag) -> Bool {
  any fragment in fragments { has_had(fragment, tag) }
}

pub spec fn forgets_no_tag(was: [Fragment], now: [Fragment]) -> Bool {
  every tag: Tag {
    if accounts_for(was, tag) { accounts_for(now, tag) }
  }
}

// Reads a tag as a person types it.
pub fn Tag.read(label: Str, layer: Str, weight: Str, count: Str = "") -> Tag {
  Tag {
    label: read_label(label),
    layer: Name.of(Text(unicode.trim(layer))) else fail Mistake { message: "the layer is blank" },
    grams: read_grams(weight),
    count: read_count(count),
  }
}

pub fn read_label(text: Str) -> Name {
  Name.of(Text(unicode.trim(text))) else fail Mistake { message: "the label is blank" }
}

pub fn read_count(text: Str) -> Count {
  parse_count(unicode.trim(text))
    else fail Mistake { message: "the count should be in digits, from 1 to {max_count}" }
}

pub fn read_grams(text: Str) -> Grams {
  parse_grams(unicode.trim(text))
    else fail Mistake { message: "the weight should be in grams, such as 12 or 0.25" }
}

fn parse_count(text: Str) -> Count? {
  if text.is_empty() { return 1 }
  Count.of(try text.parse_digits(10))
}

fn parse_grams(text: Str) -> Grams? {
  // A decimal comma is fine. Three places may be a mark for thousands, so 1,200 isn't read as 1.2.
  number = text.replace(",", ".")
  if number.cut('.').1 is some(fraction) and fraction.size > 2 { return none }
  Grams.of(try Hundredths.read(number))
}

test "a tag is trimmed, and its weight is exact" {
  expect Tag.read(" A-1 ", "104", "12.5 ") == Tag { label: "A-1", layer: "104", grams: 12.5 }
  expect Tag.read("A-1", "104", "0,25").grams == 0.25
}

test "a blank name or a doubtful weight is refused" {
  expect Tag.read(" ", "104", "1") fails Mistake { message: "the label is blank" }
  expect Tag.read("A-1", "", "1") fails Mistake { message: "the layer is blank" }
  weight = each("", "-1", "1.005", "1,200", "1.200", "1,2,3", "heavy", "99999999999999999999")
  expect Tag.read("A-1", "104", weight) fails Mistake { .. }
}

test "a count is in digits, and a blank one is 1" {
  (typed, count) = each(("", 1), (" ", 1), ("1", 1), (" 18 ", 18), ("007", 7), ("999999", 999999))
  expect Tag.read("B1", "104", "240", typed).count == count
}

test "any other count is refused" {
  typed = each("0", "-1", "+1", "2.5", "2.0", "1,000", "1 0", "1e3", "1000000", "many", "٣")
  expect Tag.read("B1", "104", "240", typed) fails Mistake {
    message: "the count should be in digits, from 1 to 999999",
  }
}
