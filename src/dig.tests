import ./fragment { Status }
import ./tests/samples { add_recorded, cant_tell, has_part, sample_table, saw, tag, typology_of }
import ./tray

fn sample_dig() -> Dig { Dig.new(typology_of(sample_table)) }

fn recorded_as(take names: List<Text>) -> Status { :recorded(Set.of(names)) }

test "a fragment is recorded as one type, several or none" {
  var dig = sample_dig()
  add_recorded(edit dig, tag("a"), [saw("temper", "sand")])
  add_recorded(edit dig, tag("b"), [saw("colour", "red"), cant_tell("temper")])
  add_recorded(edit dig, tag("c"), [saw("colour", "red"), saw("temper", "sand")])
  expect dig.fragments.map(fragment => fragment.status)
    == [recorded_as(["Greyware"]), recorded_as(["Oxford", "Samian"]), recorded_as([])]
}

test "a label can't be used twice, in any capitals" {
  var dig = sample_dig()
  dig.add([tag("a"), tag("b")])
  expect dig.add([tag("c"), tag("A")]) fails Mistake { message: "A is already in use as a label" }
  expect dig.add([tag("c"), tag("c")]) fails Mistake { .. }
  expect dig.retag(1, tag("a")) fails Mistake { .. }
  dig.retag(1, tag("B", "2", "5"))
  dig.remove(0)
  expect dig.fragments == [Fragment { tag: tag("B", "2", "5"), former_tags: Set.of([tag("b")]) }]
}

test "accepting a tag as it is changes nothing" {
  var dig = sample_dig()
  dig.add([tag("a")])
  dig.retag(0, tag("a"))
  expect dig.fragments == [Fragment { tag: tag("a") }]
}

test "a new answer replaces the old one, and puts the fragment back in the queue" {
  var dig = sample_dig()
  add_recorded(edit dig, tag("a"), [saw("colour", "red"), saw("temper", "sand")])
  dig.answer(0, saw("colour", "red"))
  expect not dig.fragments[0].is_queued()
  dig.answer(0, saw("colour", "grey"))
  expect dig.fragments[0]
    == Fragment { tag: tag("a"), observations: [saw("colour", "grey"), saw("temper", "sand")] }
}

test "what she said about the rim goes when the rim does" {
  var dig = sample_dig()
  for label in ["a", "b", "c"] {
    add_recorded(edit dig, tag(label), [
      has_part("rim", "yes"),
      saw("rim form", "bead"),
      saw("colour", "red"),
    ])
  }

  dig.answer(0, has_part("rim", "no"))
  dig.take_back(1, 0)
  dig.answer(2, has_part("rim", "yes"))
  expect dig.fragments[0].observations == [has_part("rim", "no"), saw("colour", "red")]
  expect dig.fragments[1].observations == [saw("colour", "red")]
  expect dig.fragments[2].observations.size == 3
}

test "what she said about the base stays when the rim goes" {
  var dig = Dig.new(typology_of("Type,Lip,Foot\n(needs),rim,base\nA,bead,ring\nB,plain,flat"))
  about_base: List<Observation> = [has_part("base", "yes"), saw("foot", "ring")]
  for label in ["a", "b", "c"] {
    add_recorded(edit dig, tag(label), [has_part("rim", "yes"), saw("lip", "bead")] + about_base)
  }

  unsure = Observation { topic: :part("rim"), answer: :cant_tell }
  dig.answer(0, has_part("rim", "no"))
  dig.answer(1, unsure)
  dig.take_back(2, 0)
  expect dig.fragments[0].observations == [has_part("rim", "no")] + about_base
  expect dig.fragments[1].observations == [unsure] + about_base
  expect dig.fragments[2].observations == about_base
}

test "a first no rim leaves an answer from before its column needed one, and that still counts" {
  source = "Type,Lip\nA,bead\nB,plain"
  var dig = Dig.new(typology_of(source))
  add_recorded(edit dig, tag("a"), [saw("lip", "bead")])
  dig.revise(typology_of(source + "\n(needs),rim"))
  dig.answer(0, has_part("rim", "no"))
  dig.record(0)
  expect dig.fragments[0].observations == [saw("lip", "bead"), has_part("rim", "no")]
  expect dig.fragments[0].status == recorded_as(["A"])
}

test "saying again that there's no rim keeps an answer from before its column needed one" {
  source = "Type,Lip\nA,bead\nB,plain"
  var dig = Dig.new(typology_of(source))
  add_recorded(edit dig, tag("a"), [saw("lip", "bead"), has_part("rim", "no")])
  dig.revise(typology_of(source + "\n(needs),rim"))
  dig.answer(0, has_part("rim", "no"))
  expect dig.fragments[0].observations == [saw("lip", "bead"), has_part("rim", "no")]
  expect dig.fragments[0].status == recorded_as(["A"])
}

test "the queue goes round, and passes over what's recorded" {
  var dig = sample_dig()
  dig.add([tag("a"), tag("b"), tag("c")])
  dig.record(1)
  expect [0, 1, 2, 3].map(start => dig.next_queued(start) else -1) == [0, 2, 2, 0]
  dig.record(0)
  dig.record(2)
  expect dig.next_queued(0) is none
}

// Returns the labels that are requeued when this edit is made to the sample table.
fn requeued_by(before: Str, after: Str) -> Text {
  var dig = sample_dig()
  add_recorded(edit dig, tag("sandy"), [saw("temper", "sand")])
  add_recorded(edit dig, tag("red"), [saw("colour", "red")])
  add_recorded(edit dig, tag("odd"), [saw("colour", "orange"), saw("temper", "shell")])
  saved = dig.fragments
  expect sample_table.contains(before)
  revised = typology_of(sample_table.replace(before, after))
  dig.revise(revised)
  expect dig == (Dig.restore(revised, saved) catch e { panic("{e}") })
  dig.fragments
    .filter(fragment => fragment.is_queued())
    .map(fragment => fragment.tag.label)
    .join(" ")
}

test "a revision requeues a fragment that gains, loses or swaps a match" {
  expect requeued_by("Shelly,grey,shell", "Shelly,grey,shell|sand") == "sandy"
  expect requeued_by("Oxford,red|orange", "Oxford,orange") == "red"
  expect requeued_by("Samian", "Arretine") == "red"
  expect requeued_by("Shelly,grey", "Shelly,grey|orange") == "odd"
  expect requeued_by("Temper", "Fabric") == "sandy odd"
}

test "a revision that leaves the matches alone requeues nothing" {
  expect requeued_by("bead", "plain") == ""
  expect requeued_by("Type,Colour", "Ware,COLOUR") == ""
  expect requeued_by(
    "Samian,red,fine,bead\nOxford,red|orange,fine,flanged",
    "Oxford,orange|Red,fine,flanged\nSamian,red,fine,bead",
  ) == ""
}

test "a requeued fragment keeps its answers and its old record, until it's recorded again" {
  var dig = sample_dig()
  add_recorded(edit dig, tag("a"), [saw("temper", "sand")])
  dig.revise(typology_of(sample_table + "\nBurnished,black,sand,everted"))
  dig.revise(typology_of(sample_table))
  expect dig.fragments[0] == Fragment {
    tag: tag("a"),
    observations: [saw("temper", "sand")],
    status: :requeued(Set.of(["Greyware"])),
  }

  dig.record(0)
  expect dig.fragments[0].status == recorded_as(["Greyware"])
}

test "saved fragments that share a label are refused" {
  twins = [Fragment { tag: tag("a") }, Fragment { tag: tag("A") }]
  expect Dig.restore(typology_of(sample_table), twins) fails Mistake { .. }
}

test "a split leaves the old bag its record, and queues the new one before it with its answers" {
  var dig = sample_dig()
  add_recorded(edit dig, tag("a", "7", "10", 5), [saw("temper", "sand")])
  dig.split(0, "b", 4, 2.5)
  expect dig.fragments.map(fragment => fragment.tag)
    == [tag("b", "7", "2.5", 4), tag("a", "7", "7.5")]
  expect dig.fragments.map(fragment => fragment.status) == [:waiting, recorded_as(["Greyware"])]
  expect dig.fragments.all(fragment => fragment.observations == [saw("temper", "sand")])
}

test "a split needs a free label, a sherd to leave and the weight to take" {
  var dig = sample_dig()
  dig.add([tag("a", "1", "10", 5), tag("b")])
  before = copy dig
  expect dig.split(0, each("A", "B"), 1, 1) fails Mistake { .. }
  expect dig.split(0, "c", each(5, 6), 1) fails Mistake { .. }
  expect dig.split(0, "c", 1, 10.01) fails Mistake { .. }
  expect dig == before
  expect dig.split(0, "c", 1, 0) succeeds
  expect dig.split(1, "d", 1, 10) succeeds
}

test "a split bag's row is left out of a tray until both halves have gone" {
  rows = [tag("a", "1", "10", 5)]
  var dig = sample_dig()
  dig.add(rows)
  dig.split(0, "b", 2, 4)
  dig.remove(each(0, 1))
  dig.retag(0, tag("corrected"))
  expect tray.new_tags(rows, dig.fragments).is_empty()
  dig.remove(0)
  expect tray.new_tags(rows, dig.fragments) == rows
}

test "a join adds the count and the weight to the other bag, which keeps all else" {
  var dig = sample_dig()
  dig.add([tag("a", "PIT 9", "0.25", 2)])
  add_recorded(edit dig, tag("b", "pit 9", "10", 5), [saw("temper", "sand")])
  dig.add([tag("c", "Pit 9", "1")])
  rows = dig.fragments.map(fragment => copy fragment.tag)
  dig.join(2, 1)
  dig.join(0, 1)
  expect dig.fragments.map(fragment => fragment.tag) == [tag("b", "pit 9", "11.25", 8)]
  expect dig.fragments[0].status == recorded_as(["Greyware"])
  expect dig.fragments[0].observations == [saw("temper", "sand")]
  expect tray.new_tags(rows + [tag("b", "pit 9", "11", 6)], dig.fragments).is_empty()
}

test "a join needs another bag in the layer, and sums that could be entered" {
  var dig = sample_dig()
  dig.add([
    tag("a", "1", "0.02", 2),
    tag("elsewhere", "2"),
    tag("full", "1", "1", 999998),
    tag("heavy", "1", "92233720368547758.06"),
    tag("roomy", "1", "92233720368547758.05", 999997),
  ])
  before = copy dig
  expect dig.join(0, 0) fails Mistake { message: "a bag can't be joined to itself" }
  expect dig.join(0, 1) fails Mistake { message: "elsewhere is in another layer" }
  expect dig.join(0, 2) fails Mistake { message: "the count would be too large" }
  expect dig.join(0, 3) fails Mistake { message: "the weight would be too large" }
  expect dig == before
  dig.join(0, 4)
  expect dig.fragments[3].tag == tag("roomy", "1", "92233720368547758.07", 999999)
}

fn can_join(in_hand: [Observation], other: [Observation]) -> Bool {
  var dig = sample_dig()
  add_recorded(edit dig, tag("a"), in_hand)
  add_recorded(edit dig, tag("b"), other)
  dig.join(0, 1) catch _ { return false }
  true
}

test "the other bag needs every answer but a can't tell, in any order" {
  (red, fine) = (saw("colour", "red"), saw("temper", "fine"))
  expect can_join([red, fine], [fine, red]) and can_join([red], [fine, red])
  expect can_join([cant_tell("colour")], []) and can_join([cant_tell("colour")], [red])
  expect not can_join([red, fine], [red])
  expect not can_join([red], [each(saw("colour", "grey"), cant_tell("colour"), saw("slip", "red"))])
  expect not can_join([has_part("rim", "no")], [has_part("rim", "yes")])
  expect not can_join([each(has_part("rim", "no"), saw("not in the table", "x"))], [])
}

fn none_of(feature: Str, take values: List<Text>) -> Observation {
  Observation { topic: :feature(feature), answer: :none_of(values) }
}

test "none of these is the same answer if it rules out the same values" {
  made = none_of("colour", ["red", "grey"])
  expect can_join([made], [none_of("colour", ["grey", "red"])])
  expect not can_join([made], [none_of("colour", ["red"])])
  expect not can_join([made], [none_of("colour", ["red", "grey", "buff"])])
  expect not can_join([made], [none_of("slip", ["red", "grey"])])
}

fn Dig.pot(self, name: Str) -> PotType {
  @typology.types.first_where(pot => pot.name == name) else panic("the table has no {name}")
}

test "a pick gives the answer against a type its value, in the same place, and records that bag" {
  slip = each(saw("rim form", "bead"), none_of("rim form", ["bead", "flanged", "everted"]))
  var dig = sample_dig()
  for label in ["a", "b"] {
    add_recorded(edit dig, tag(label), [has_part("rim", "yes"), slip, saw("temper", "sand")])
  }

  twin = copy dig.fragments[0]
  dig.pick(1, dig.pot("Greyware"))
  expect dig.fragments[0] == twin
  expect dig.fragments[1] == Fragment {
    tag: tag("b"),
    observations: [has_part("rim", "yes"), saw("rim form", "everted"), saw("temper", "sand")],
    status: recorded_as(["Greyware"]),
  }
}

test "a pick says can't tell for a type with several values, and records every type that then fits" {
  (name, colour, names) = each(
    ("A", saw("colour", "red"), "A B"),
    ("B", cant_tell("colour"), "A B C"),
    ("C", saw("colour", "grey"), "C"),
  )
  var dig = Dig.new(typology_of("Type,Colour\nA,red\nB,red|buff\nC,grey|Grey"))
  add_recorded(edit dig, tag("a"), [none_of("colour", ["red", "buff", "grey"])])
  dig.pick(0, dig.pot(name))
  expect dig.fragments[0].observations == [colour]
  expect dig.fragments[0].status == recorded_as(names.words().map(word => Text(word)))
}

test "a pick puts right an answer from before its column needed a rim, though there's none" {
  var dig = Dig.new(typology_of("Type,Lip\nA,bead\nB,plain"))
  add_recorded(edit dig, tag("a"), [saw("lip", "bead"), has_part("rim", "no")])
  dig.revise(typology_of("Type,Lip\n(needs),rim\nB,plain"))
  dig.pick(0, dig.pot("B"))
  expect dig.fragments[0].observations == [saw("lip", "plain"), has_part("rim", "no")]
  expect dig.fragments[0].status == recorded_as(["B"])
}
