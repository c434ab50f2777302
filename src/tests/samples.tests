// Small type tables, trays and some shorthand, for the other tests.
import ../dig { Dig }
import ../fragment { Tag }
import ../matching { Observation }
import ../types_csv
import ../typology { Typology }

pub const sample_table = """
  Type,Colour,Temper,Rim form
  Samian,red,fine,bead
  Oxford,red|orange,fine,flanged
  Greyware,grey,sand,everted
  Shelly,grey,shell,?
  """

// A and B differ only in their lip, which needs a rim.
pub const lip_table = "Type,Colour,Lip\n(needs),,rim\nA,red,bead\nB,red,plain\nC,grey,bead"

// Fabric is asked first, and no column needs a part.
pub const fabric_table = """
  Type,Colour,Fabric,Surface
  A,red,fine,glossy
  B,red,sandy,rough
  C,grey,sandy,burnished
  D,black|grey,shelly,rough
  """

pub fn table_where_colour_needs(cell: Str) -> Text {
  "Type,Colour,Lip\n(needs),{cell},rim\nA,red,bead\nB,grey,bead\nC,black,flanged"
}

// The stamps take two pages. Any answers leave lists that are empty, or long enough to scroll.
pub fn crowded_table(prefix: Str) -> Text {
  var source = "Type,Stamp,Rim form"
  for number in 0..100 {
    source.add(
      "\n{prefix}{number},s{number % 10},{if number < 10 { "bead" } else { "bead|plain" }}"
    )
  }

  source
}

const demo_types: [u8] = embed "../../demo/types.csv"

pub fn demo_table() -> Text { demo_types.utf8() else panic("the demo's table is UTF-8") }

const demo_rows: [u8] = embed "../../demo/tray.csv"

pub fn demo_tray() -> Text { demo_rows.utf8() else panic("the demo's tray is UTF-8") }

pub const tray_of_two = "label,layer,grams,count\nB1,104,240,18\nS1,104,5.5,"
pub const tray_of_three = tray_of_two + "\nS2,109,7,1"

// A finds.json in which A-1 and A-2 are waiting.
pub const saved_pair = `[{"tag":{"label":"A-1","layer":"1","grams":10}},`
  + `{"tag":{"label":"A-2","layer":"1","grams":2.5}}]`

pub fn typology_of(text: Str) -> Typology {
  types_csv.read(text) catch e { panic("the test's table is wrong: {e}") }
}

pub fn saw(feature: Str, value: Str) -> Observation {
  Observation { topic: :feature(feature), answer: :saw(value) }
}

pub fn cant_tell(feature: Str) -> Observation {
  Observation { topic: :feature(feature), answer: :cant_tell }
}

pub fn has_part(part: Str, yes_or_no: Str) -> Observation {
  Observation { topic: :part(part), answer: :saw(yes_or_no) }
}

pub fn tag(label: Str, layer: Str = "1", grams: Str = "10", count: Int = 1) -> Tag {
  Tag.read(label, layer, grams, "{count}") catch e { panic("the test's tag is wrong: {e}") }
}

// Adds a fragment with these answers, and records it.
pub fn add_recorded(edit dig: Dig, new: Tag, observations: [Observation]) {
  dig.add([new]) catch e { panic("the test's label is wrong: {e}") }
  index = dig.fragments.size - 1
  for observation in observations { dig.answer(index, observation) }
  dig.record(index)
}
