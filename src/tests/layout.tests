// What has to fit on a screen of 80 by 24.
import unicode
import ../dig { Dig }
import ../fragment { Tag }
import ../saves { Unsaved }
import ./desk { Desk, desk_of_three, desk_with, desk_with_tags, shows }
import ./keys { Step, escape, open_first }
import ./samples {
  add_recorded, cant_tell, demo_table, lip_table, sample_table, saw, table_where_colour_needs, tag,
  typology_of,
}

test "two long choices can be told apart" {
  fabric = "hard sandy fabric with abundant fine"
  var desk = desk_with(["A-1"], "Type,Fabric\nA,{fabric} quartz\nB,{fabric} flint")
  expect shows(desk.press(""), ["quartz", "flint"])
}

test "two long labels can be told apart in the list" {
  var desk = desk_with(["WINCM-AY2026-TR4-104-0012", "WINCM-AY2026-TR4-104-0013"])
  expect shows(desk.press("f"), ["0012", "0013"])
}

// No word is like another, or is a part of one.
fn words_for(name: Str, count: Size) -> List<Text> { List.filled_by(count, at => "{name}w{at}x") }

type Words = Size where 1 <= it <= 24
type ChoiceLengths = List<Words> where 2 <= it.size <= 14

test "every word of a question and its choices is shown, beside her last answer" (
  prompt_length: Words,
  choice_lengths: ChoiceLengths,
) {
  prompt = words_for("q", prompt_length)
  var source = "Type,First,Fabric\n(question),,{prompt.join(" ")}", unseen = List<Text>()
  for at, length in choice_lengths {
    choice = words_for("c{at}", length)
    source.add("\nT{at},{at},{choice.join(" ")}")
    unseen.extend(choice)
  }

  // A requeued fragment with a tag of 76 columns has the least room.
  label = "A".repeat(61)
  var dig = Dig.new(typology_of(sample_table))
  add_recorded(edit dig, tag(label), [cant_tell("first")])
  dig.revise(typology_of(source))
  var desk = Desk.new(dig)
  for _ in choice_lengths {
    screen = desk.press("m")
    expect shows(screen, prompt + ["0  none of these", "?  can't tell", "First: can't tell"])
    expect shows(screen, ["{label}, layer 1, 10 g", "requeued, was"])
    unseen.retain(word => not screen.contains(word))
  }

  expect unseen == []
}

test "every word of a label and a layer is shown in the list" (
  label_length: Words,
  layer_length: Words,
) {
  (label, layer) = (words_for("a", label_length), words_for("b", layer_length))
  var desk = desk_with([])
  desk.press("n{label.join(" ")}\r{layer.join(" ")}\r1\r")
  desk.press(escape)
  expect shows(desk.press("f"), label + layer)
}

const label_stem = "SILCHESTER-2026-TRENCH-4-BAG-0117"
const first_sherd = "{label_stem}-SHERD-01, layer 1042 upper fill, 1234.56 g"

fn sherd(number: Str, grams: Str) -> Tag {
  tag("{label_stem}-SHERD-{number}", "1042 upper fill", grams)
}

test "two sherds from one bag each come up with their whole tag" {
  var desk =
    desk_with_tags([sherd("01", "1234.56"), sherd("02", "5")], table_where_colour_needs("-"))
  expect shows(desk.press(""), [first_sherd])
  expect shows(desk.press("s"), ["{label_stem}-SHERD-02, layer 1042 upper fill, 5 g"])
}

// The rest of such a tag takes 17 columns, which leaves 59 for its label and its layer.
type LabelColumns = Size where 1 <= it <= 58

test "whatever she does, all of a tag of 76 columns is on the screen" (
  label_columns: LabelColumns,
  steps: List<Step?>,
) {
  // Each of these takes two columns.
  pair = each("ab", " c", "陶", "e\u{301}ж")
  names = ["1", "2"].map(
    number => (
      "-".repeat((label_columns - 1) % 2) + number + pair.repeat((label_columns - 1) / 2),
      "L".repeat(59 - label_columns),
    )
  )
  var desk = desk_with_tags(names.map(((label, layer)) => tag(label, layer, "12.25")), demo_table())
  for keys in [Text("")] + steps.first_items(12).map(step => Text(step?.keys else "\r")) + ["r"] {
    screen = desk.press(keys)
    (label, layer) = names[desk.app.in_hand else continue]
    worded = "{label}, layer {layer}, 12.25 g"
    expect unicode.display_width(worded) == 76 and screen.contains(worded)
  }
}

test "x and j are named beside every other hint" {
  (keys, hints) = each(
    ("", ""),
    ("1", "a ask again  backspace take back  "),
    ("2", "enter record  c check  a ask again  backspace take back  "),
    ("2a", "escape never mind  a ask again  backspace take back  "),
    ("2\r{open_first}", "c check  a ask again  backspace take back  "),
  )
  var desk = desk_of_three()
  expect desk.press(keys).lines()[22..] == [
    "{hints}s skip  x split  j join",
    "i identify  f fragments  t totals  n new  r reload types  q quit  tab next list",
  ]
}

// A requeued fragment has the fullest screen under this table, whose question about the stamp takes
// two rows and fills a page with choices.
fn fullest_table(colour: Str, types: Size = 10) -> Text {
  var source = "Type,Colour,Stamp\n(question),,Which of these stamps can you see on the inside?"
  for number in 1..=types { source.add("\nT{number},{colour},s{number % 10}") }
  source
}

test "the whole tag pushes nothing off the fullest screen" {
  var desk = desk_with_tags([sherd("01", "1234.56")], table_where_colour_needs("-"))
  desk.press("1\r")
  desk.next_table = fullest_table("red")

  screen = desk.press("r")
  expect shows(screen, [first_sherd, "requeued, was A", "Colour: red"])
  expect shows(screen, ["Which of these stamps can you see on", "the inside?"])
  for number in 1..=9 { expect screen.contains("{number}  s{number}") }
  expect shows(screen, ["m  more choices", "0  none of these", "?  can't tell"])
  for number in 1..=8 { expect screen.contains("│ T{number} ") }
}

test "the news of a split or a join pushes nothing off the fullest screen" {
  (first, second) = ("A".repeat(49), "B".repeat(49))
  var desk = desk_with_tags([tag(first, count: 3), tag(second)], lip_table)
  desk.press("2\r")
  desk.next_table = fullest_table("grey")
  fullest = ["9  s9", "?  can't tell", "Colour: grey", "x split  j join", "tab next list"]
  screen = desk.press("rj{first}\r")
  expect shows(screen, fullest)
  expect shows(screen, ["{first}, layer 1, 4 sherds, 20 g", "requeued, was C"])
  expect shows(desk.press("x2\r10\r"), fullest)
  expect shows(desk.press(""), ["{first}/2, layer 1, 2 sherds, 10 g"])
}

test "the news of a pick pushes nothing off the fullest screen, however many types fit" {
  (count, ending) = each(
    (24, "T8 / T9."),
    (25, "Recorded B1 as ambiguous: 25 types fit."),
    (400, "Recorded B1 as ambiguous: 400 types fit."),
  )
  var dig = Dig.new(typology_of(sample_table))
  add_recorded(edit dig, tag("B1"), [cant_tell("stamp"), saw("colour", "orange")])
  add_recorded(edit dig, tag("S1"), [cant_tell("colour")])
  dig.revise(typology_of(fullest_table("red", count)))
  var desk = Desk.new(dig)
  screen = desk.press("1")
  expect screen.lines()[21].ends_with(ending)
  expect shows(screen, ["S1, layer 1, 10 g", "requeued, was", "9  s9", "?  can't tell"])
  expect desk.highlighted() == "Colour: can't tell"
}

test "the warning of a failed save and another message fit on the fullest screen" {
  var desk = desk_with(["A-1"], table_where_colour_needs("-"))
  desk.press("1\r")
  desk.next_table = fullest_table("red")
  desk.press("r")
  desk.app.note_failed_save(Unsaved {
    cause: "excavations/2026/north field/finds.json: the disk is full",
    is_undone: true,
  })

  fullest = ["requeued, was A", "9  s9", "?  can't tell", "Colour: red", "it couldn't be saved"]
  expect shows(desk.press(""), fullest) and shows(desk.press(""), ["the disk is full"])
  expect shows(desk.press("x"), fullest)
    and shows(desk.press(""), ["A single sherd can't be split."])
  expect shows(desk.press("jZ\r"), ["it couldn't be saved", "no bag has the label Z", "Which bag"])
}
