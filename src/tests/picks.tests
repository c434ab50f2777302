// Picking a type that's one answer away.
import server/scenarios
import ./desk { desk_of_two, no_fit, one_away, pick_line, rows_of, shows }
import ./keys { end, escape, open_first }
import ./machine { expect_totals, open_dig, press, quit, run_add, screen_of, with_dig }
import ./samples { fabric_table, tray_of_two }

test "a type's number puts the answer right, records the bag and brings up the next" {
  var desk = desk_of_two(), quick = desk_of_two()
  screen = desk.press("232")
  expect one_away(screen) == ["1 B if Colour is red", "2 D if Fabric is shelly"]
  before = copy desk.app
  expect desk.press(each("3", "9", "0")) == screen and desk.app == before
  expect shows(desk.press("1"), ["Recorded B1 as B.", "S1, layer 104"]) and desk.answers() == []
  expect quick.press("2321") == desk.press("") and quick.app == desk.app
  desk.press(open_first)
  expect desk.answers() == ["Fabric: sandy", "Colour: red", "Surface: rough"]
}

test "the line about picking is just above her answers, and every hint stays" {
  var desk = desk_of_two()
  lines = desk.press("232").lines().map(line => Text(line))
  for row, text in [no_fit, "Press Enter to record that.", pick_line, "Your answers"] {
    expect lines[2 + row].contains(text)
  }

  expect lines[22..] == [
    "enter record  c check  a ask again  backspace take back  s skip  x split  j join",
    "i identify  f fragments  t totals  n new  r reload types  q quit  tab next list",
  ]
}

test "picking a type that has several values leaves a can't tell" {
  var desk = desk_of_two()
  expect one_away(desk.press("3c2c1"))
    == ["1 B if Fabric is sandy", "2 D if Colour is black or grey"]
  expect shows(desk.press("2"), ["Recorded B1 as D."])
  desk.press(open_first)
  expect desk.answers() == ["Fabric: shelly", "Surface: rough", "Colour: can't tell"]
}

test "a pick puts right a none of these, and may empty the queue" {
  var desk = desk_of_two()
  expect one_away(desk.press("01")) == ["1 A if Fabric is fine"]
  expect shows(desk.press("1"), ["Recorded B1 as A."])
  expect shows(desk.press("011"), ["Recorded S1 as A.", "The queue is empty."])
  desk.press(open_first)
  expect desk.answers() == ["Fabric: fine", "Surface: glossy"]
}

test "a type can be picked for a bag that was recorded as unidentified" {
  var desk = desk_of_two()
  expect shows(desk.press("232\r"), ["Recorded B1."])
  screen = desk.press(open_first)
  expect one_away(screen) == ["1 B if Colour is red", "2 D if Fabric is shelly"]
  expect shows(screen, ["That's how it's recorded.", pick_line])
  expect shows(desk.press("2"), ["Recorded B1 as D.", "S1, layer 104"])
}

test "a type can be picked for a bag that was requeued" {
  var desk = desk_of_two()
  expect shows(desk.press("2331"), ["Recorded B1 as C."])
  desk.next_table = fabric_table.replace("C,grey", "C,buff")
  expect shows(desk.press("r"), ["which requeued 1 fragment."])
  screen = desk.press(open_first)
  expect shows(screen, ["requeued, was C", "Colour: grey", pick_line])
  expect one_away(screen) == ["1 C if Colour is buff"]
  expect shows(desk.press("1"), ["Recorded B1 as C."])
  expect shows(desk.press(open_first), ["That's how it's recorded.", "Colour: buff"])
}

test "there's nothing to pick while a type matches, a question waits or none is one answer away" {
  var desk = desk_of_two()
  matched = desk.press("1")
  expect one_away(matched)
    == ["B if Fabric is sandy", "C if Fabric is sandy", "D if Fabric is shelly"]
  expect desk.press("1") == matched and desk.app.version == 1
  asked = desk.press("s23")
  expect shows(asked, ["Matches (0)", "Surface?"])
  expect one_away(asked) == ["B if Colour is red", "C if Colour is grey", "D if Fabric is shelly"]
  hopeless = desk.press("1")
  expect shows(hopeless, [no_fit, "Surface: glossy", "One answer away (0)"])
  for screen in [matched, asked, hopeless] { expect not screen.contains(pick_line) }
}

test "a digit answers a question that's asked again, and picks once she has passed over it" {
  var desk = desk_of_two()
  expect one_away(desk.press("232a")) == ["B if Colour is red", "D if Fabric is shelly"]
  expect shows(desk.press("2"), ["B1, layer 104", "Surface: rough", pick_line])
  expect shows(desk.press("a{escape}2"), ["Recorded B1 as D."])
}

test "a digit that's typed into a form, or on another screen, picks nothing" {
  var desk = desk_of_two()
  desk.press("232")
  before = copy desk.app.dig
  desk.press("{each("x", "j", "n", "f", "t")}1")
  expect desk.app.dig == before
}

test "only the first nine types are numbered, wherever the list is scrolled to" {
  var source = "Type,Stamp", rows = List<Text>()
  for number in 1..=10 { source.add("\nT{number},s{number}") }
  for number in 1..=9 { rows.push("{number} T{number} if Stamp is s{number}") }
  rows.push("T10 if Stamp is s10")
  var desk = desk_of_two(source)
  expect one_away(desk.press("00")) == rows[..7]
  expect one_away(desk.press("\t\t{end}")) == rows[3..]
  key = each("9", "1")
  expect shows(desk.press(key), ["Recorded B1 as T{key}."])
}

test "she's told if a pick leaves the bag ambiguous" {
  var desk = desk_of_two("Type,Colour\nA,red\nB,red\nC,grey")
  expect shows(desk.press("02"), ["Recorded B1 as ambiguous: A / B.", "S1, layer 104"])
  expect rows_of(desk.press("t"))[4] == "ambiguous: A / B 18 240.00"
}

test "a pick records a reopened bag at once, and c asks about a column that's new since" {
  var desk = desk_of_two("Type,Colour\nA,red\nB,red\nC,grey")
  desk.next_table = "Type,Colour,Slip\nA,red,matt\nB,red,glossy\nC,grey,matt"
  expect shows(desk.press("0\rr"), ["which requeued 0 fragments."])
  expect shows(desk.press("{open_first}2"), ["Recorded B1 as ambiguous: A / B.", "S1, layer 104"])
  expect shows(desk.press("{open_first}c"), ["Slip?"])
}

test "a pick is totalled, and its answers are in order after a restart" with scenarios {
  with_dig(fabric_table, () => {
    run_add(tray_of_two)
    first = open_dig()
    press(first, "2321", "Recorded B1 as B.")
    expect_totals(["104,identified,B,18,240.00", "104,waiting,,1,5.50"])
    quit(first)

    second = open_dig()
    press(second, open_first, "That's how it's recorded.")
    for row, answer in ["Fabric: sandy", "Colour: red", "Surface: rough"] {
      expect screen_of(second).lines()[5 + row].contains(answer)
    }

    quit(second)
  })
}

test "two bags that are picked as one type share its line in the totals" with scenarios {
  with_dig(fabric_table, () => {
    run_add(tray_of_two)
    process = open_dig()
    press(process, "011011", "The queue is empty.")
    expect_totals(["104,identified,A,19,245.50"])
    quit(process)
  })
}

test "a pick moves an unidentified bag to its type's line in the totals" with scenarios {
  with_dig(fabric_table, () => {
    run_add(tray_of_two)
    process = open_dig()
    press(process, "232\r", "Recorded B1.")
    expect_totals(["104,unidentified,,18,240.00", "104,waiting,,1,5.50"])
    press(process, "{open_first}2", "Recorded B1 as D.")
    expect_totals(["104,identified,D,18,240.00", "104,waiting,,1,5.50"])
    quit(process)
  })
}
