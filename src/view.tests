// A Session runs the view with no terminal.
import ./matching
import ./tests/desk { Desk, desk_of_three, desk_of_two, desk_with, desk_with_tags, rows_of, shows }
import ./tests/keys { Step, backspace, clear, end, escape, up }
import ./tests/samples { crowded_table, demo_table, lip_table, tag }

test "any keys on a screen of any size leave true records" (
  choices: List<u8>,
  columns: u8,
  rows: u8,
) {
  var desk = desk_with(["A-1", "A-2", "A-3"])
  desk.session.resize((Int(columns), Int(rows)))
  desk.press("")
  for choice in choices.first_items(60) {
    events = desk.session.active_events().filter(event => event is not :key(:char('q'), _))
    desk.session.send_event(events[choice % events.size])
    desk.press("")
    for find in desk.app.site.fragments {
      if find.status is :recorded(names) {
        expect names == matching.match_names(desk.app.site.typology.types, find.observations)
      }
    }
  }
}

test "the list shows every fragment, and opens one that's recorded" {
  var desk = desk_with(["A-1", "A-2", "A-3"])
  rows = rows_of(desk.press("2\r12?\rf"))
  expect rows[3..6] == [
    "A-1 104 1 12.50 Greyware",
    "A-2 104 1 12.50 ambiguous: Oxford / Samian",
    "A-3 104 1 12.50 waiting",
  ]
  expect shows(desk.press("{up}\r"), ["A-2, layer 104", "That's how it's recorded."])
  expect shows(desk.press("a2\r"), ["Recorded A-2.", "A-3, layer 104"])
}

test "the totals follow a revision, and the requeued fragment comes up again" {
  var desk = desk_with(["A-1", "A-2"])
  expect rows_of(desk.press("2\r12?\rt"))[3..6]
    == ["104 all fragments 2 25.00", "Greyware 1 12.50", "ambiguous: Oxford / Samian 1 12.50"]
  expect rows_of(desk.press("r"))[3..6]
    == ["104 all fragments 2 25.00", "ambiguous: Oxford / Samian 1 12.50", "waiting 1 12.50"]
  expect shows(desk.press(""), ["which requeued 1 fragment."])
  expect shows(desk.press("i"), ["requeued, was Greyware", "Temper: sand", "Colour?"])
  expect shows(desk.press("r"), ["The type table hasn't changed."])
}

test "after the first fragment of a tray, only the weights need typing" {
  var desk = desk_with([])
  expect shows(desk.press("nq-1\r104\r12.5\r"), ["Queued q-1.", "q-2"])
  desk.press("3\r0,25\r")
  expect shows(desk.press(escape), ["q-1, layer 104", "Temper?", "3 waiting"])
  desk.press("n8\r")
  expect desk.tags() == [
    tag("q-1", "104", "12.5"),
    tag("q-2", "104", "3"),
    tag("q-3", "104", "0.25"),
    tag("q-4", "104", "8"),
  ]
}

test "a label with no number has to be typed each time" {
  var desk = desk_with([])
  desk.press("nrim\r7\r1\rbase\r\r2\r")
  expect desk.tags() == [tag("rim", "7", "1"), tag("base", "7", "2")]
}

test "a bad weight or a label that's taken stays in the form" {
  var desk = desk_with(["A-2", "A-1"])
  expect shows(desk.press("n5x\r"), ["the weight should be in grams", "5x"])
  expect shows(desk.press("{backspace}\r"), ["A-2 is already in use as a label"])
  expect desk.app.version == 0
}

test "correcting a tag keeps the fragment's record" {
  var desk = desk_with(["A-1"])
  rows = rows_of(desk.press("2\rfeb\r{backspace}9\r5\r"))
  expect rows[3] == "A-1b 109 1 12.55 Greyware"
}

test "a fragment is removed only after y, and the one in hand stays in hand" {
  var desk = desk_with(["A-1", "A-2", "A-3"])
  expect shows(desk.press("s1f{up}d"), ["Remove this fragment", "A-1, layer 104"])
  expect shows(desk.press("n"), ["3 waiting"])
  expect shows(desk.press("dyi"), ["2 waiting", "A-2, layer 104", "Temper: fine"])
  expect shows(desk.press("fdyi"), ["1 waiting", "A-3, layer 104"])
  expect shows(desk.press("fdydi"), ["0 waiting", "The queue is empty."])
}

// A list estimates the length of its scrollbar, and that varies with the frames that it has drawn.
fn without_scrollbars(frame: tui.Frame) -> List<(Char, tui.Style)> {
  var cells = List<(Char, tui.Style)>()
  for run in frame.runs().flat_map(row => copy row) {
    for char in run.text.chars {
      cells.push(if char == '┃' { (' ', tui.Style {}) } else { (char, run.style) })
    }
  }

  cells
}

test "keys in a burst do the same as keys typed slowly" (choices: List<u8>) {
  count = each(1, 18)
  bags = ["A-1", "A-2", "A-3"].map(label => tag(label, "104", "12.5", count))
  var slow = desk_with_tags(bags, demo_table()), quick = desk_with_tags(bags, demo_table())
  slow.press("11")
  quick.session.send_keys("11")
  for choice in choices.first_items(30) {
    keys = slow.session.active_events().filter(event => event is :key(key, _) and key != :char('q'))
    slow.session.send_event(keys[choice % keys.size])
    quick.session.send_event(keys[choice % keys.size])
    slow.press("")
  }

  expect without_scrollbars(quick.draw()) == without_scrollbars(slow.draw())
  expect quick.app == slow.app
}

test "the list shows each count, and the totals show every digit of a large one" {
  var desk = desk_with_tags(List.filled_by(101, at => tag("B{at}", "104", "1", 999999)))
  expect rows_of(desk.press("f"))[2..4]
    == ["Label Layer Count Grams Type", "B0 104 999999 1.00 waiting ┃"]
  expect rows_of(desk.press("t"))[3..5]
    == ["104 all fragments 100999899 101.00", "waiting 100999899 101.00"]
}

test "Enter in Count accepts a bag, and the next one starts at Grams with no count" {
  var desk = desk_with_tags([tag("F1")])
  desk.press("n4\r30\t6\r2\r")
  expect desk.tags()[1..] == [tag("F2", "1", "4"), tag("F3", "1", "30", 6), tag("F4", "1", "2")]
}

test "after Enter in Count, a label with no number has to be typed again" {
  var desk = desk_with([])
  desk.press("nrim\r7\r1\t3\rbase\r\r2\r")
  expect desk.tags() == [tag("rim", "7", "1", 3), tag("base", "7", "2")]
}

test "a bad count stays in the form, with the focus" {
  var desk = desk_with(["A-1"])
  opening = each("n5\t", "fe\t\t\t{backspace}")
  expect shows(desk.press("{opening}6x\r"), ["the count should be in digits", "Count  6x"])
  expect desk.app.version == 0
  desk.press("{backspace}\r")
  expect desk.tags().last()?.count == 6
}

test "correcting a tag keeps its count, unless she changes that" {
  var desk = desk_with_tags([tag("B1", "104", "240", 18)])
  desk.press("feb\r\r\r")
  expect desk.tags() == [tag("B1b", "104", "240", 18)]
  desk.press("e\t\t\t{clear}\r")
  expect desk.tags() == [tag("B1b", "104", "240", 1)]
}

const rim_question = "Is any of the rim there?"

test "what's split off comes up at once, and the rest comes up at the same question" {
  var desk = desk_of_three()
  expect shows(desk.press("1x3\r60.5\r"), [
    "B1/2, layer 104, 3 sherds, 60.5 g",
    "Colour: red",
    rim_question,
  ])
  expect shows(desk.press("12\r"), ["B1, layer 104, 15 sherds, 179.5 g", rim_question])
  expect rows_of(desk.press("2\rt"))[3..9] == [
    "104 all fragments 19 245.50",
    "B 3 60.50",
    "ambiguous: A / B 15 179.50",
    "waiting 1 5.50",
    "109 all fragments 1 7.00",
    "waiting 1 7.00",
  ]
}

// B1/2 is recorded as B. B1 is recorded as A or B, with 15 sherds and 179.5 g, and is in hand.
fn split_desk() -> Desk {
  var desk = desk_of_three()
  desk.press("1x3\r60.5\r12\r2\rf{up}\r")
  desk
}

test "a split that's refused says why, and stays in the form" {
  (label, count, grams, reason) = each(
    ("B1/3", "0", "9.5", "the count should be in digits"),
    ("B1/3", "15", "9.5", "at least one sherd has to stay in the bag"),
    ("B1/3", "1", "179.51", "the weight is more than the bag's"),
    ("B1/3", "1", "", "the weight should be in grams"),
    ("s1", "1", "9.5", "s1 is already in use as a label"),
    ("", "1", "9.5", "the label is blank"),
  )
  var desk = split_desk()
  before = copy desk.app.site
  screen = desk.press("x{up}{clear}{label}\r{count}\r{grams}\r")
  expect shows(screen, [reason, "Label  {label} ", "Count  {count} ", "Grams  {grams} "])
  expect desk.app.site == before
}

test "a recorded bag can be split, but a single sherd can't" {
  var desk = split_desk()
  expect shows(desk.press("x"), ["Label  B1/3 "])
  expect shows(desk.press("\r9.5\r"), ["B1/3, layer 104, 9.5 g", "Colour: red", "Has rim: no"])
  expect shows(desk.press("x"), ["A single sherd can't be split."]) and desk.app.form is none
  expect rows_of(desk.press("f"))[3..8] == [
    "B1/2 104 3 60.50 B",
    "B1/3 104 1 9.50 waiting",
    "B1 104 14 170.00 ambiguous: A / B",
    "S1 104 1 5.50 waiting",
    "S2 109 1 7.00 waiting",
  ]
}

test "the suggested label has the first number that's free in any capitals" {
  var desk = desk_with_tags([tag("B1", count: 2), tag("b1/2"), tag("B1/4")])
  expect shows(desk.press("x"), ["Label  B1/3 "])
}

test "a requeued bag stays so when all of its weight is split off" {
  var desk = split_desk()
  desk.next_table = lip_table + "\nD,red,bead"
  expect shows(desk.press("r"), ["which requeued 1 fragment."])
  totals = rows_of(desk.press("t"))[3..8]
  expect totals[1..4] == ["B 3 60.50", "waiting 16 185.00", "109 all fragments 1 7.00"]
  expect rows_of(desk.press("ix5\r179.5\rf"))[4..6]
    == ["B1/3 104 5 179.50 waiting", "B1 104 10 0.00 requeued, was ambiguous: A / B"]
  expect rows_of(desk.press("t"))[3..8] == totals
}

test "a second split in the same burst of keys starts at Count too" {
  var desk = desk_of_three()
  desk.press("x9\r100\rx4\r30\r")
  expect desk.tags()[..3]
    == [tag("B1/2/2", "104", "30", 4), tag("B1/2", "104", "70", 5), tag("B1", "104", "140", 9)]
}

test "Esc leaves her at the same question, page, highlight and place in the lists" {
  var desk = desk_of_three(crowded_table("T"))
  before = desk.press(each("", "m", "1a", "1?{up}", "\t{end}", "1\t\t{end}"))
  app = copy desk.app
  expect shows(desk.press(each("x3", "jS1")), ["esc close"])
  expect desk.press(escape) == before and desk.app == app
}

test "a join undoes a split, and brings up the next bag in the queue" {
  var desk = split_desk()
  totals = desk.press("t")
  expect shows(desk.press("ix\r9.5\rj"), ["Label  B1 "])
  expect shows(desk.press("\r"), ["Joined to B1.", "S1, layer 104, 5.5 g"])
  expect desk.press("t") == totals
  expect shows(desk.press("i?jb1/2\r"), ["Joined to B1/2.", "S2, layer 109, 7 g"])
  expect rows_of(desk.press("t"))[4..8]
    == ["B 4 66.00", "ambiguous: A / B 15 179.50", "109 all fragments 1 7.00", "waiting 1 7.00"]
}

test "a join that's refused says why, and stays in the form" {
  (to_bag, label, reason) = each(
    (end, "B1", "B1 is in another layer"),
    (end, "S2", "a bag can't be joined to itself"),
    (end, "Z9", "no bag has the label Z9"),
    (end, "", "the label is blank"),
    (up, "B1", "B1 doesn't have all of this bag's answers"),
  )
  var desk = split_desk()
  desk.press("f{to_bag}\r")
  before = copy desk.app
  expect shows(desk.press("j{clear}{label}\r"), [reason, "Label  {label} "])
  expect desk.app.site == before.site and desk.app.in_hand == before.in_hand
}

test "joining the last bag in the queue empties it, and then x and j do nothing" {
  var desk = desk_with(["A-1", "A-2"])
  expect shows(desk.press("2\rj a-1 \r"), ["The queue is empty."])
  expect rows_of(desk.press("xjf"))[3..5] == ["A-1 104 2 25.00 Greyware", ""]
}

table Errand | keys: Str {
  split      | "x2\r1\r"
  join_back  | "j\r"
  join_other | "j{clear}S1\r"
  add        | "n3\t4\r"
  close      | escape
  choose     | "1"
  next_list  | "\t"
  to_end     | end
  skip       | "s"
}

type Errands = List<Errand> where it.size <= 10

test "forms that are filled in a burst do the same as when they're filled slowly" (
  errands: Errands,
) {
  var slow = desk_of_three(demo_table()), quick = desk_of_three(demo_table())
  for errand in errands {
    quick.session.send_keys(errand.keys, uses_alt: false)
    if errand is :to_end {
      slow.press(errand.keys)
    } else {
      for key in errand.keys.chars { slow.press("{key}") }
    }
  }

  expect without_scrollbars(quick.draw()) == without_scrollbars(slow.draw())
  expect quick.app == slow.app
}

type Keys = List<Step?> where it.size <= 15

test "picks in a burst do the same as picks that are typed slowly" (steps: Keys) {
  var slow = desk_of_two(), quick = desk_of_two()

  // Both bags start with types to pick.
  for keys in ["2", "3", "2", "s", "0", "1"] + steps.map(step => step?.keys else "\r") {
    slow.press(keys)
    quick.session.send_keys(keys, uses_alt: false)
  }

  expect without_scrollbars(quick.draw()) == without_scrollbars(slow.draw())
  expect quick.app == slow.app
}
