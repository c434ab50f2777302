// A small type table and some shorthand, for the other tests.
import ./matching { Observation }
import ./types_csv
import ./typology { Typology }

pub const sample_table = """
  Type,Colour,Temper,Rim form
  Samian,red,fine,bead
  Oxford,red|orange,fine,flanged
  Greyware,grey,sand,everted
  Shelly,grey,shell,?
  """

pub fn typology_of(text: Str) -> Typology {
  types_csv.read(text) catch e { panic("the test's table is wrong: {e}") }
}

pub fn saw(feature: Str, value: Str) -> Observation {
  Observation { topic: :feature(feature), answer: :saw(value) }
}

pub fn cant_tell(feature: Str) -> Observation {
  Observation { topic: :feature(feature), answer: :cant_tell }
}

pub fn has_part(part: Str, yes_or_no: Str) -> Observation {
  Observation { topic: :part(part), answer: :saw(yes_or_no) }
}
