// One piece of pottery, and how far its identification has got.
import json { Json }
import unicode
import ./matching { Observation }
import ./sheet { Mistake }

pub type Name = Text where not it.is_blank(), "can't be blank"

pub type Hundredths = Decimal(2)
pub type Grams = Hundredths where 0 <= it

// What's written on the fragment's bag.
pub data Tag { label: Name, layer: Name, grams: Grams }

// A record names every type that matched: one, several if it's ambiguous, or none. A fragment that
// was `requeued` remembers the record that it lost.
pub type Status = waiting | recorded(Set<Text>) | requeued(Set<Text>)

pub data Fragment { tag: Tag, observations: List<Observation> = [], status: Status = :waiting }
pub Fragment is Json { is_saved = true }

pub fn Fragment.is_queued(self) -> Bool { @status is not :recorded(_) }

// Reads a tag as a person types it.
pub fn Tag.read(label: Str, layer: Str, weight: Str) -> Tag {
  Tag {
    label: Name.of(Text(unicode.trim(label))) else fail Mistake { message: "the label is blank" },
    layer: Name.of(Text(unicode.trim(layer))) else fail Mistake { message: "the layer is blank" },
    grams: read_grams(unicode.trim(weight))
      else fail Mistake { message: "the weight should be in grams, such as 12 or 0.25" },
  }
}

fn read_grams(text: Str) -> Grams? {
  // A decimal comma is fine. Three places may be a mark for thousands, so 1,200 isn't read as 1.2.
  number = text.replace(",", ".")
  if number.cut('.').1 is some(fraction) and fraction.size > 2 { return none }
  Grams.of(try Hundredths.read(number))
}

test "a tag is trimmed, and its weight is exact" {
  expect Tag.read(" A-1 ", "104", "12.5 ") == Tag { label: "A-1", layer: "104", grams: 12.5 }
  expect Tag.read("A-1", "104", "0,25").grams == 0.25
}

test "a blank name or a doubtful weight is refused" {
  expect Tag.read(" ", "104", "1") fails Mistake { message: "the label is blank" }
  expect Tag.read("A-1", "", "1") fails Mistake { message: "the layer is blank" }
  weight = each("", "-1", "1.005", "1,200", "1.200", "1,2,3", "heavy", "99999999999999999999")
  expect Tag.read("A-1", "104", weight) fails Mistake { .. }
}
