// A Session runs the view with no terminal.
import ./dig { Dig }
import ./matching
import ./tests/desk {
  Desk, desk_of_three, desk_of_two, desk_with, desk_with_tags, no_fit, rows_of, rows_under, shows,
}
import ./tests/keys { Step, backspace, clear, end, escape, open_first, up }
import ./tests/samples {
  add_recorded, cant_tell, crowded_table, demo_table, fabric_table, lip_table, sample_table, saw,
  tag, typology_of,
}

test "any keys on a screen of any size leave true records" (
  choices: List<u8>,
  columns: u8,
  rows: u8,
) {
  var desk = desk_with(["A-1", "A-2", "A-3"])
  desk.session.resize((Int(columns), Int(rows)))
  desk.press("")
  for choice in choices.first_items(60) {
    events = desk.session.active_events().filter(event => event is not :key(:char('q'), _))
    desk.session.send_event(events[choice % events.size])
    desk.press("")
    for find in desk.app.site.fragments {
      if find.status is :recorded(names) {
        expect names == matching.match_names(desk.app.site.typology.types, find.observations)
      }
    }
  }
}

test "the list shows every fragment, and opens one that's recorded" {
  var desk = desk_with(["A-1", "A-2", "A-3"])
  rows = rows_of(desk.press("2\r12?\rf"))
  expect rows[3..6] == [
    "A-1 104 1 12.50 Greyware",
    "A-2 104 1 12.50 ambiguous: Oxford / Samian",
    "A-3 104 1 12.50 waiting",
  ]
  expect shows(desk.press("{up}\r"), ["A-2, layer 104", "That's how it's recorded."])
  expect shows(desk.press("a2\r"), ["Recorded A-2.", "A-3, layer 104"])
}

test "the totals follow a revision, and the requeued fragment comes up again" {
  var desk = desk_with(["A-1", "A-2"])
  expect rows_of(desk.press("2\r12?\rt"))[3..6]
    == ["104 all fragments 2 25.00", "Greyware 1 12.50", "ambiguous: Oxford / Samian 1 12.50"]
  expect rows_of(desk.press("r"))[3..6]
    == ["104 all fragments 2 25.00", "ambiguous: Oxford / Samian 1 12.50", "waiting 1 12.50"]
  expect shows(desk.press(""), ["which requeued 1 fragment."])
  expect shows(desk.press("i"), ["requeued, was Greyware", "Temper: sand", "Colour?"])
  expect shows(desk.press("r"), ["The type table hasn't changed."])
}

test "after the first fragment of a tray, only the weights need typing" {
  var desk = desk_with([])
  expect shows(desk.press("nq-1\r104\r12.5\r"), ["Queued q-1.", "q-2"])
  desk.press("3\r0,25\r")
  expect shows(desk.press(escape), ["q-1, layer 104", "Temper?", "3 waiting"])
  desk.press("n8\r")
  expect desk.tags() == [
    tag("q-1", "104", "12.5"),
    tag("q-2", "104", "3"),
    tag("q-3", "104", "0.25"),
    tag("q-4", "104", "8"),
  ]
}

test "a label with no number has to be typed each time" {
  var desk = desk_with([])
  desk.press("nrim\r7\r1\rbase\r\r2\r")
  expect desk.tags() == [tag("rim", "7", "1"), tag("base", "7", "2")]
}

test "a bad weight or a label that's taken stays in the form" {
  var desk = desk_with(["A-2", "A-1"])
  expect shows(desk.press("n5x\r"), ["the weight should be in grams", "5x"])
  expect shows(desk.press("{backspace}\r"), ["A-2 is already in use as a label"])
  expect desk.app.version == 0
}

test "correcting a tag keeps the fragment's record" {
  var desk = desk_with(["A-1"])
  rows = rows_of(desk.press("2\rfeb\r{backspace}9\r5\r"))
  expect rows[3] == "A-1b 109 1 12.55 Greyware"
}

test "a fragment is removed only after y, and the one in hand stays in hand" {
  var desk = desk_with(["A-1", "A-2", "A-3"])
  expect shows(desk.press("s1f{up}d"), ["Remove this fragment", "A-1, layer 104"])
  expect shows(desk.press("n"), ["3 waiting"])
  expect shows(desk.press("dyi"), ["2 waiting", "A-2, layer 104", "Temper: fine"])
  expect shows(desk.press("fdyi"), ["1 waiting", "A-3, layer 104"])
  expect shows(desk.press("fdydi"), ["0 waiting", "The queue is empty."])
}

// A list estimates the length of its scrollbar, and that varies with the frames that it has drawn.
fn without_scrollbars(frame: tui.Frame) -> List<(Char, tui.Style)> {
  var cells = List<(Char, tui.Style)>()
  for run in frame.runs().flat_map(row => copy row) {
    for char in run.text.chars {
      cells.push(if char == '┃' { (' ', tui.Style {}) } else { (char, run.style) })
    }
  }

  cells
}

test "keys in a burst do the same as keys typed slowly" (choices: List<u8>) {
  count = each(1, 18)
  bags = ["A-1", "A-2", "A-3"].map(label => tag(label, "104", "12.5", count))
  var slow = desk_with_tags(bags, demo_table()), quick = desk_with_tags(bags, demo_table())
  slow.press("11")
  quick.session.send_keys("11")
  for choice in choices.first_items(30) {
    keys = slow.session.active_events().filter(event => event is :key(key, _) and key != :char('q'))
    slow.session.send_event(keys[choice % keys.size])
    quick.session.send_event(keys[choice % keys.size])
    slow.press("")
  }

  expect without_scrollbars(quick.draw()) == without_scrollbars(slow.draw())
  expect quick.app == slow.app
}

// The sample table, written out so that the model below uses none of the program's code.
table Ware | title: Str | colour: Str  | temper: Str | rim: Str {
  samian   | "Samian"   | "red"        | "fine"      | "bead"
  oxford   | "Oxford"   | "red orange" | "fine"      | "flanged"
  greyware | "Greyware" | "grey"       | "sand"      | "everted"
  shelly   | "Shelly"   | "grey"       | "shell"     | ""
}

fn Ware.cell(self, column: Str) -> Text {
  match column {
    "Colour" => @colour
    "Temper" => @temper
    "Rim form" => @rim
    else => ""
  }
}

// Returns the types that are at odds with exactly this many answers, as the screen words them.
fn wares_off_by(count: Size, answers: [Text]) -> List<Text> {
  Ware.all
    .filter(
      ware => count == answers.count(line => {
        (title, some(said)) = line.cut_text(": ") else panic("an answer has a title")
        cell = ware.cell(title)
        not cell.is_empty() and said != "can't tell" and not cell.words().has(said)
      })
    )
    .map(ware => Text(ware.title))
}

fn listed_under(title: Str, screen: Str) -> List<Text> {
  rows_under(title, screen).filter_map(
    row => Ware.all.first_where(ware => row.contains(ware.title)).map(ware => Text(ware.title))
  )
}

// Returns the answers that this step would record: hers, put right if it's a pick.
fn Desk.answers_to_record(self, step: Step?) -> List<Text> {
  answers = @answers()
  number = (step?.keys else "").to_int() else return answers
  near = wares_off_by(1, answers)
  picked = Ware.all.first_where(ware => near.find(ware.title) == number - 1) else return answers
  answers_after_picking(picked, answers)
}

fn check_lists(steps: [Step?]) {
  var desk = desk_with(["A-1", "A-2"])
  for step in steps {
    (held, fitting) = (desk.app.in_hand, wares_off_by(0, desk.answers_to_record(step)))
    screen = desk.press(step?.keys else "\r")
    if held is some(index) and screen.contains("Recorded ") {
      expect desk.app.site.fragments[index].status == :recorded(Set.of(fitting))
    }

    if desk.app.in_hand is none { continue }
    expect listed_under("Matches (", screen) == wares_off_by(0, desk.answers())
    expect listed_under("One answer away (", screen) == wares_off_by(1, desk.answers())
  }
}

test "the screen lists just the matches and the near misses, and it's the matches that are recorded" (
  steps: List<Step?>,
) {
  check_lists(steps.first_items(30))
}

// Random steps seldom get as far as this.
test "a pick records the matches of the corrected answers" {
  check_lists([Step.none_of_these, :second_choice, :first_choice].map(step => some(step)))
}

test "the list shows each count, and the totals show every digit of a large one" {
  var desk = desk_with_tags(List.filled_by(101, at => tag("B{at}", "104", "1", 999999)))
  expect rows_of(desk.press("f"))[2..4]
    == ["Label Layer Count Grams Type", "B0 104 999999 1.00 waiting ┃"]
  expect rows_of(desk.press("t"))[3..5]
    == ["104 all fragments 100999899 101.00", "waiting 100999899 101.00"]
}

test "Enter in Count accepts a bag, and the next one starts at Grams with no count" {
  var desk = desk_with_tags([tag("F1")])
  desk.press("n4\r30\t6\r2\r")
  expect desk.tags()[1..] == [tag("F2", "1", "4"), tag("F3", "1", "30", 6), tag("F4", "1", "2")]
}

test "after Enter in Count, a label with no number has to be typed again" {
  var desk = desk_with([])
  desk.press("nrim\r7\r1\t3\rbase\r\r2\r")
  expect desk.tags() == [tag("rim", "7", "1", 3), tag("base", "7", "2")]
}

test "a bad count stays in the form, with the focus" {
  var desk = desk_with(["A-1"])
  opening = each("n5\t", "fe\t\t\t{backspace}")
  expect shows(desk.press("{opening}6x\r"), ["the count should be in digits", "Count  6x"])
  expect desk.app.version == 0
  desk.press("{backspace}\r")
  expect desk.tags().last()?.count == 6
}

test "correcting a tag keeps its count, unless she changes that" {
  var desk = desk_with_tags([tag("B1", "104", "240", 18)])
  desk.press("feb\r\r\r")
  expect desk.tags() == [tag("B1b", "104", "240", 18)]
  desk.press("e\t\t\t{clear}\r")
  expect desk.tags() == [tag("B1b", "104", "240", 1)]
}

const rim_question = "Is any of the rim there?"

test "what's split off comes up at once, and the rest comes up at the same question" {
  var desk = desk_of_three()
  expect shows(desk.press("1x3\r60.5\r"), [
    "B1/2, layer 104, 3 sherds, 60.5 g",
    "Colour: red",
    rim_question,
  ])
  expect shows(desk.press("12\r"), ["B1, layer 104, 15 sherds, 179.5 g", rim_question])
  expect rows_of(desk.press("2\rt"))[3..9] == [
    "104 all fragments 19 245.50",
    "B 3 60.50",
    "ambiguous: A / B 15 179.50",
    "waiting 1 5.50",
    "109 all fragments 1 7.00",
    "waiting 1 7.00",
  ]
}

// B1/2 is recorded as B. B1 is recorded as A or B, with 15 sherds and 179.5 g, and is in hand.
fn split_desk() -> Desk {
  var desk = desk_of_three()
  desk.press("1x3\r60.5\r12\r2\rf{up}\r")
  desk
}

test "a split that's refused says why, and stays in the form" {
  (label, count, grams, reason) = each(
    ("B1/3", "0", "9.5", "the count should be in digits"),
    ("B1/3", "15", "9.5", "at least one sherd has to stay in the bag"),
    ("B1/3", "1", "179.51", "the weight is more than the bag's"),
    ("B1/3", "1", "", "the weight should be in grams"),
    ("s1", "1", "9.5", "s1 is already in use as a label"),
    ("", "1", "9.5", "the label is blank"),
  )
  var desk = split_desk()
  before = copy desk.app.site
  screen = desk.press("x{up}{clear}{label}\r{count}\r{grams}\r")
  expect shows(screen, [reason, "Label  {label} ", "Count  {count} ", "Grams  {grams} "])
  expect desk.app.site == before
}

test "a recorded bag can be split, but a single sherd can't" {
  var desk = split_desk()
  expect shows(desk.press("x"), ["Label  B1/3 "])
  expect shows(desk.press("\r9.5\r"), ["B1/3, layer 104, 9.5 g", "Colour: red", "Has rim: no"])
  expect shows(desk.press("x"), ["A single sherd can't be split."]) and desk.app.form is none
  expect rows_of(desk.press("f"))[3..8] == [
    "B1/2 104 3 60.50 B",
    "B1/3 104 1 9.50 waiting",
    "B1 104 14 170.00 ambiguous: A / B",
    "S1 104 1 5.50 waiting",
    "S2 109 1 7.00 waiting",
  ]
}

test "the suggested label has the first number that's free in any capitals" {
  var desk = desk_with_tags([tag("B1", count: 2), tag("b1/2"), tag("B1/4")])
  expect shows(desk.press("x"), ["Label  B1/3 "])
}

test "a requeued bag stays so when all of its weight is split off" {
  var desk = split_desk()
  desk.next_table = lip_table + "\nD,red,bead"
  expect shows(desk.press("r"), ["which requeued 1 fragment."])
  totals = rows_of(desk.press("t"))[3..8]
  expect totals[1..4] == ["B 3 60.50", "waiting 16 185.00", "109 all fragments 1 7.00"]
  expect rows_of(desk.press("ix5\r179.5\rf"))[4..6]
    == ["B1/3 104 5 179.50 waiting", "B1 104 10 0.00 requeued, was ambiguous: A / B"]
  expect rows_of(desk.press("t"))[3..8] == totals
}

test "a second split in the same burst of keys starts at Count too" {
  var desk = desk_of_three()
  desk.press("x9\r100\rx4\r30\r")
  expect desk.tags()[..3]
    == [tag("B1/2/2", "104", "30", 4), tag("B1/2", "104", "70", 5), tag("B1", "104", "140", 9)]
}

test "Esc leaves her at the same question, page, highlight and place in the lists" {
  var desk = desk_of_three(crowded_table("T"))
  before = desk.press(each("", "m", "1a", "1?{up}", "\t{end}", "1\t\t{end}"))
  app = copy desk.app
  expect shows(desk.press(each("x3", "jS1")), ["esc close"])
  expect desk.press(escape) == before and desk.app == app
}

test "a join undoes a split, and brings up the next bag in the queue" {
  var desk = split_desk()
  totals = desk.press("t")
  expect shows(desk.press("ix\r9.5\rj"), ["Label  B1 "])
  expect shows(desk.press("\r"), ["Joined to B1.", "S1, layer 104, 5.5 g"])
  expect desk.press("t") == totals
  expect shows(desk.press("i?jb1/2\r"), ["Joined to B1/2.", "S2, layer 109, 7 g"])
  expect rows_of(desk.press("t"))[4..8]
    == ["B 4 66.00", "ambiguous: A / B 15 179.50", "109 all fragments 1 7.00", "waiting 1 7.00"]
}

test "a join that's refused says why, and stays in the form" {
  (to_bag, label, reason) = each(
    (end, "B1", "B1 is in another layer"),
    (end, "S2", "a bag can't be joined to itself"),
    (end, "Z9", "no bag has the label Z9"),
    (end, "", "the label is blank"),
    (up, "B1", "B1 doesn't have all of this bag's answers"),
  )
  var desk = split_desk()
  desk.press("f{to_bag}\r")
  before = copy desk.app
  expect shows(desk.press("j{clear}{label}\r"), [reason, "Label  {label} "])
  expect desk.app.site == before.site and desk.app.in_hand == before.in_hand
}

test "joining the last bag in the queue empties it, and then x and j do nothing" {
  var desk = desk_with(["A-1", "A-2"])
  expect shows(desk.press("2\rj a-1 \r"), ["The queue is empty."])
  expect rows_of(desk.press("xjf"))[3..5] == ["A-1 104 2 25.00 Greyware", ""]
}

table Errand | keys: Str {
  split      | "x2\r1\r"
  join_back  | "j\r"
  join_other | "j{clear}S1\r"
  add        | "n3\t4\r"
  close      | escape
  choose     | "1"
  next_list  | "\t"
  to_end     | end
  skip       | "s"
}

type Errands = List<Errand> where it.size <= 10

test "forms that are filled in a burst do the same as when they're filled slowly" (
  errands: Errands,
) {
  var slow = desk_of_three(demo_table()), quick = desk_of_three(demo_table())
  for errand in errands {
    quick.session.send_keys(errand.keys, uses_alt: false)
    if errand is :to_end {
      slow.press(errand.keys)
    } else {
      for key in errand.keys.chars { slow.press("{key}") }
    }
  }

  expect without_scrollbars(quick.draw()) == without_scrollbars(slow.draw())
  expect quick.app == slow.app
}

const pick_line = "Press a type's number to pick it."

fn one_away(screen: Str) -> List<Text> {
  rows_under("One answer away (", screen.replace("┃", " ")).filter(row => not row.is_empty())
}

test "a type's number puts the answer right, records the bag and brings up the next" {
  var desk = desk_of_two(), quick = desk_of_two()
  screen = desk.press("232")
  expect one_away(screen) == ["1 B if Colour is red", "2 D if Fabric is shelly"]
  before = copy desk.app
  expect desk.press(each("3", "9", "0")) == screen and desk.app == before
  expect shows(desk.press("1"), ["Recorded B1 as B.", "S1, layer 104"]) and desk.answers() == []
  expect quick.press("2321") == desk.press("") and quick.app == desk.app
  desk.press(open_first)
  expect desk.answers() == ["Fabric: sandy", "Colour: red", "Surface: rough"]
}

test "the line about picking is just above her answers, and every hint stays" {
  var desk = desk_of_two()
  lines = desk.press("232").lines().map(line => Text(line))
  for row, text in [no_fit, "Press Enter to record that.", pick_line, "Your answers"] {
    expect lines[2 + row].contains(text)
  }

  expect lines[22..] == [
    "enter record  c check  a ask again  backspace take back  s skip  x split  j join",
    "i identify  f fragments  t totals  n new  r reload types  q quit  tab next list",
  ]
}

test "picking a type that has several values leaves a can't tell" {
  var desk = desk_of_two()
  expect one_away(desk.press("3c2c1"))
    == ["1 B if Fabric is sandy", "2 D if Colour is black or grey"]
  expect shows(desk.press("2"), ["Recorded B1 as D."])
  desk.press(open_first)
  expect desk.answers() == ["Fabric: shelly", "Surface: rough", "Colour: can't tell"]
}

test "a pick puts right a none of these, and may empty the queue" {
  var desk = desk_of_two()
  expect one_away(desk.press("01")) == ["1 A if Fabric is fine"]
  expect shows(desk.press("1"), ["Recorded B1 as A."])
  expect shows(desk.press("011"), ["Recorded S1 as A.", "The queue is empty."])
  desk.press(open_first)
  expect desk.answers() == ["Fabric: fine", "Surface: glossy"]
}

test "a type can be picked for a bag that was recorded as unidentified" {
  var desk = desk_of_two()
  expect shows(desk.press("232\r"), ["Recorded B1."])
  screen = desk.press(open_first)
  expect one_away(screen) == ["1 B if Colour is red", "2 D if Fabric is shelly"]
  expect shows(screen, ["That's how it's recorded.", pick_line])
  expect shows(desk.press("2"), ["Recorded B1 as D.", "S1, layer 104"])
}

test "there's nothing to pick while a type matches, a question waits or none is one answer away" {
  var desk = desk_of_two()
  matched = desk.press("1")
  expect one_away(matched)
    == ["B if Fabric is sandy", "C if Fabric is sandy", "D if Fabric is shelly"]
  expect desk.press("1") == matched and desk.app.version == 1
  asked = desk.press("s23")
  expect shows(asked, ["Matches (0)", "Surface?"])
  expect one_away(asked) == ["B if Colour is red", "C if Colour is grey", "D if Fabric is shelly"]
  hopeless = desk.press("1")
  expect shows(hopeless, [no_fit, "Surface: glossy", "One answer away (0)"])
  for screen in [matched, asked, hopeless] { expect not screen.contains(pick_line) }
}

test "a digit answers a question that's asked again, and picks once she has passed over it" {
  var desk = desk_of_two()
  expect one_away(desk.press("232a")) == ["B if Colour is red", "D if Fabric is shelly"]
  expect shows(desk.press("2"), ["B1, layer 104", "Surface: rough", pick_line])
  expect shows(desk.press("a{escape}2"), ["Recorded B1 as D."])
}

test "a digit that's typed into a form, or on another screen, picks nothing" {
  var desk = desk_of_two()
  desk.press("232")
  before = copy desk.app.site
  desk.press("{each("x", "j", "n", "f", "t")}1")
  expect desk.app.site == before
}

test "a type can be picked for a bag that was requeued" {
  var desk = desk_of_two()
  expect shows(desk.press("2331"), ["Recorded B1 as C."])
  desk.next_table = fabric_table.replace("C,grey", "C,buff")
  expect shows(desk.press("r"), ["which requeued 1 fragment."])
  screen = desk.press(open_first)
  expect shows(screen, ["requeued, was C", "Colour: grey", pick_line])
  expect one_away(screen) == ["1 C if Colour is buff"]
  expect shows(desk.press("1"), ["Recorded B1 as C."])
  expect shows(desk.press(open_first), ["That's how it's recorded.", "Colour: buff"])
}

test "only the first nine types are numbered, wherever the list is scrolled to" {
  var source = "Type,Stamp", rows = List<Text>()
  for number in 1..=10 { source.add("\nT{number},s{number}") }
  for number in 1..=9 { rows.push("{number} T{number} if Stamp is s{number}") }
  rows.push("T10 if Stamp is s10")
  var desk = desk_of_two(source)
  expect one_away(desk.press("00")) == rows[..7]
  expect one_away(desk.press("\t\t{end}")) == rows[3..]
  key = each("9", "1")
  expect shows(desk.press(key), ["Recorded B1 as T{key}."])
}

test "she's told if a pick leaves the bag ambiguous" {
  var desk = desk_of_two("Type,Colour\nA,red\nB,red\nC,grey")
  expect shows(desk.press("02"), ["Recorded B1 as ambiguous: A / B.", "S1, layer 104"])
  expect rows_of(desk.press("t"))[4] == "ambiguous: A / B 18 240.00"
}

test "a pick records a reopened bag at once, and c asks about a column that's new since" {
  var desk = desk_of_two("Type,Colour\nA,red\nB,red\nC,grey")
  desk.next_table = "Type,Colour,Slip\nA,red,matt\nB,red,glossy\nC,grey,matt"
  expect shows(desk.press("0\rr"), ["which requeued 0 fragments."])
  expect shows(desk.press("{open_first}2"), ["Recorded B1 as ambiguous: A / B.", "S1, layer 104"])
  expect shows(desk.press("{open_first}c"), ["Slip?"])
}

// Returns her answers after picking this ware, as the screen words them.
fn answers_after_picking(ware: Ware, answers: [Text]) -> List<Text> {
  answers.map(line => {
    if wares_off_by(0, [line]).has(ware.title) { return copy line }
    title = line.cut(':').0
    cell = ware.cell(title)
    "{title}: {if cell.contains(" ") { "can't tell" } else { cell }}"
  })
}

// Expects the screen's numbers, and what this digit does, to be as the plain model has them.
fn Desk.check_digit(edit self, digit: Size) {
  index = @app.in_hand else panic("a bag is in hand")
  (screen, answers, before) = (@press(""), @answers(), copy @app.site.fragments)
  offered: List<Text> = if screen.contains(no_fit) { wares_off_by(1, answers) } else { [] }
  numbered = one_away(screen).filter(row => row[0].is_digit())
  expect numbered.size == offered.size and screen.contains(pick_line) == (offered.size > 0)
  for at, name in offered { expect numbered[at].starts_with("{at + 1} {name} if ") }
  if @app.prompt is not none { return }

  news = @press("{digit}")
  ware = Ware.all.first_where(ware => offered.find(ware.title) == digit - 1) else {
    expect @app.site.fragments == before and @app.in_hand == index
    return
  }

  corrected = answers_after_picking(ware, answers)
  fitting = wares_off_by(0, corrected)
  find = @app.site.fragments[index]
  expect find.observations.map(made => wording.observation(made, @app.site.typology)) == corrected
  expect find.status == :recorded(Set.of(fitting)) and find.tag == before[index].tag
  expect shows(news, ["Recorded {find.tag.label} as ", " {fitting.sorted().join(" / ")}."])
  expect @app.site.fragments[1 - index] == before[1 - index]
}

test "each digit picks as in a plain model, whatever her answers" {
  colour = each(saw("colour", "red"), saw("colour", "orange"), saw("colour", "grey"))
  temper = each(saw("temper", "fine"), saw("temper", "sand"), saw("temper", "shell"))
  rim = each(saw("rim form", "bead"), saw("rim form", "everted"), cant_tell("rim form"))
  var site = Dig.new(typology_of(sample_table))
  add_recorded(edit site, tag("A-1", count: 2), [colour, temper, rim])
  site.split(0, "A-2", 1, 1)
  for digit in 0..=4 {
    // The first bag is waiting, and the second is recorded.
    for opening in ["", "f{end}\r"] {
      var desk = Desk.new(site)
      desk.press(opening)
      desk.check_digit(digit)
    }
  }
}

type Keys = List<Step?> where it.size <= 15

test "picks in a burst do the same as picks that are typed slowly" (steps: Keys) {
  var slow = desk_of_two(), quick = desk_of_two()

  // Both bags start with types to pick.
  for keys in ["2", "3", "2", "s", "0", "1"] + steps.map(step => step?.keys else "\r") {
    slow.press(keys)
    quick.session.send_keys(keys, uses_alt: false)
  }

  expect without_scrollbars(quick.draw()) == without_scrollbars(slow.draw())
  expect quick.app == slow.app
}
