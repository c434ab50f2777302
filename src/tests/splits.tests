// Splitting and joining on the screen.
import ./desk { Desk, desk_of_three, desk_of_two, desk_with, desk_with_tags, rows_of, shows }
import ./keys { backspace, clear, end, escape, up }
import ./samples { crowded_table, lip_table, tag }

const rim_question = "Is any of the rim there?"

test "what's split off comes up at once, and the rest comes up at the same question" {
  var desk = desk_of_three()
  expect shows(desk.press("1x3\r60.5\r"), [
    "B1/2, layer 104, 3 sherds, 60.5 g",
    "Colour: red",
    rim_question,
  ])
  expect shows(desk.press("12\r"), ["B1, layer 104, 15 sherds, 179.5 g", rim_question])
  expect rows_of(desk.press("2\rt"))[3..9] == [
    "104 all fragments 19 245.50",
    "B 3 60.50",
    "ambiguous: A / B 15 179.50",
    "waiting 1 5.50",
    "109 all fragments 1 7.00",
    "waiting 1 7.00",
  ]
}

test "sherds that are split off have no rim either, until she takes that back" {
  var desk = desk_of_two("Type,Colour,Rim form\nA,red,bead\nB,red,plain\nC,grey,bead")
  asked = desk.press("1")
  expect shows(asked, [rim_question]) and not asked.contains("none of these")
  expect desk.press("0") == asked
  expect shows(desk.press("2x3\r60\r"), ["B1/2, layer", "Has rim: no", "Ambiguous: 2 types fit."])
  expect shows(desk.press(backspace), [rim_question])
}

// B1/2 is recorded as B. B1 is recorded as A or B, with 15 sherds and 179.5 g, and is in hand.
fn split_desk() -> Desk {
  var desk = desk_of_three()
  desk.press("1x3\r60.5\r12\r2\rf{up}\r")
  desk
}

test "a split that's refused says why, and stays in the form" {
  (label, count, grams, reason) = each(
    ("B1/3", "0", "9.5", "the count should be in digits"),
    ("B1/3", "15", "9.5", "at least one sherd has to stay in the bag"),
    ("B1/3", "1", "179.51", "the weight is more than the bag's"),
    ("B1/3", "1", "", "the weight should be in grams"),
    ("s1", "1", "9.5", "s1 is already in use as a label"),
    ("", "1", "9.5", "the label is blank"),
  )
  var desk = split_desk()
  before = copy desk.app.dig
  screen = desk.press("x{up}{clear}{label}\r{count}\r{grams}\r")
  expect shows(screen, [reason, "Label  {label} ", "Count  {count} ", "Grams  {grams} "])
  expect desk.app.dig == before
}

test "a split with several mistakes is refused for its label, or else its weight" {
  (label, reason) = each(("", "the label is blank"), ("S1", "the weight should be in grams"))
  var desk = desk_of_two()
  expect shows(desk.press("x{up}{clear}{label}\r0\r\r"), [reason])
}

test "a recorded bag can be split, but a single sherd can't" {
  var desk = split_desk()
  expect shows(desk.press("x"), ["Label  B1/3 "])
  expect shows(desk.press("\r9.5\r"), ["B1/3, layer 104, 9.5 g", "Colour: red", "Has rim: no"])
  expect shows(desk.press("x"), ["A single sherd can't be split."]) and desk.app.dialog is none
  expect rows_of(desk.press("f"))[3..8] == [
    "B1/2 104 3 60.50 B",
    "B1/3 104 1 9.50 waiting",
    "B1 104 14 170.00 ambiguous: A / B",
    "S1 104 1 5.50 waiting",
    "S2 109 1 7.00 waiting",
  ]
}

test "the suggested label has the first number that's free in any capitals" {
  var desk = desk_with_tags([tag("B1", count: 2), tag("b1/2"), tag("B1/4")])
  expect shows(desk.press("x"), ["Label  B1/3 "])
}

test "a requeued bag stays so when all of its weight is split off" {
  var desk = split_desk()
  desk.next_table = lip_table + "\nD,red,bead"
  expect shows(desk.press("r"), ["which requeued 1 fragment."])
  totals = rows_of(desk.press("t"))[3..8]
  expect totals[1..4] == ["B 3 60.50", "waiting 16 185.00", "109 all fragments 1 7.00"]
  expect rows_of(desk.press("ix5\r179.5\rf"))[4..6]
    == ["B1/3 104 5 179.50 waiting", "B1 104 10 0.00 requeued, was ambiguous: A / B"]
  expect rows_of(desk.press("t"))[3..8] == totals
}

test "a second split in the same burst of keys starts at Count too" {
  var desk = desk_of_three()
  desk.press("x9\r100\rx4\r30\r")
  expect desk.tags()[..3]
    == [tag("B1/2/2", "104", "30", 4), tag("B1/2", "104", "70", 5), tag("B1", "104", "140", 9)]
}

test "a join undoes a split, and brings up the next bag in the queue" {
  var desk = split_desk()
  totals = desk.press("t")
  expect shows(desk.press("ix\r9.5\rj"), ["Label  B1 "])
  expect shows(desk.press("\r"), ["Joined to B1.", "S1, layer 104, 5.5 g"])
  expect desk.press("t") == totals
  expect shows(desk.press("i?jb1/2\r"), ["Joined to B1/2.", "S2, layer 109, 7 g"])
  expect rows_of(desk.press("t"))[4..8]
    == ["B 4 66.00", "ambiguous: A / B 15 179.50", "109 all fragments 1 7.00", "waiting 1 7.00"]
}

test "a join that's refused says why, and stays in the form" {
  (to_bag, label, reason) = each(
    (end, "B1", "B1 is in another layer"),
    (end, "S2", "a bag can't be joined to itself"),
    (end, "Z9", "no bag has the label Z9"),
    (end, "", "the label is blank"),
    (up, "B1", "B1 doesn't have all of this bag's answers"),
  )
  var desk = split_desk()
  desk.press("f{to_bag}\r")
  before = copy desk.app
  expect shows(desk.press("j{clear}{label}\r"), [reason, "Label  {label} "])
  expect desk.app.dig == before.dig and desk.app.in_hand == before.in_hand
}

test "joining the last bag in the queue empties it, and then x and j do nothing" {
  var desk = desk_with(["A-1", "A-2"])
  expect shows(desk.press("2\rj a-1 \r"), ["The queue is empty."])
  expect rows_of(desk.press("xjf"))[3..5] == ["A-1 104 2 25.00 Greyware", ""]
}

test "Esc leaves her at the same question, page, highlight and place in the lists" {
  var desk = desk_of_three(crowded_table("T"))
  before = desk.press(each("", "m", "1a", "1?{up}", "\t{end}", "1\t\t{end}"))
  app = copy desk.app
  expect shows(desk.press(each("x3", "jS1")), ["esc close"])
  expect desk.press(escape) == before and desk.app == app
}
