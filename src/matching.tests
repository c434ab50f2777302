import ./tests/samples { cant_tell, sample_table, saw, typology_of }

// Returns the matches, and after a bar the near misses.
fn outcome(observations: [Observation], source: Str = sample_table) -> Text {
  types = typology_of(source).types
  names = matches(types, observations).map(pot => pot.name)
  expect match_names(types, observations) == Set.of(names)
  "{names.join(" ")} | {near_misses(types, observations).map(pot => pot.name).join(" ")}".trim()
}

test "every type matches until an answer rules it out" {
  expect outcome([]) == "Samian Oxford Greyware Shelly |"
  expect outcome([cant_tell("colour"), cant_tell("temper")]) == "Samian Oxford Greyware Shelly |"
  expect outcome([saw("colour", "red")]) == "Samian Oxford | Greyware Shelly"
  expect outcome([saw("colour", "orange"), saw("temper", "fine")]) == "Oxford | Samian"
}

test "a type whose cell is unknown fits any answer" {
  expect outcome([saw("rim form", "bead")]) == "Samian Shelly | Oxford Greyware"
}

test "a mistaken answer leaves the real type one answer away" {
  expect outcome([saw("colour", "red"), saw("temper", "sand"), saw("rim form", "everted")])
    == "| Greyware"
}

test "none of these rules out only the values that were offered" {
  other = Observation { topic: :feature("colour"), answer: :none_of(["red", "orange", "grey"]) }
  expect outcome([other]) == "| Samian Oxford Greyware Shelly"
  expect outcome([other], "Type,Colour\nSamian,red\nGlazed,red|green") == "Glazed | Samian"
}

test "an answer about a part, or about a column that has gone, rules out nothing" {
  has_colour = Observation { topic: :part("colour"), answer: :saw("no") }
  expect outcome([has_colour, saw("glaze", "green")]) == "Samian Oxford Greyware Shelly |"
}
