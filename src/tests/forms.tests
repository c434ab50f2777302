// Adding, correcting and removing a fragment on the screen.
import server/scenarios { becomes_true }
import ./desk { desk_of_two, desk_with, desk_with_tags, rows_of, shows }
import ./keys { backspace, clear, escape, up }
import ./machine { expect_totals, open_dig, press, quit, run_add, screen_of, with_dig }
import ./samples { fabric_table, tag, tray_of_two }

test "after the first fragment of a tray, only the weights need typing" {
  var desk = desk_with([])
  expect shows(desk.press("nq-1\r104\r12.5\r"), ["Queued q-1.", "q-2"])
  desk.press("3\r0,25\r")
  expect shows(desk.press(escape), ["q-1, layer 104", "Temper?", "3 waiting"])
  desk.press("n8\r")
  expect desk.tags() == [
    tag("q-1", "104", "12.5"),
    tag("q-2", "104", "3"),
    tag("q-3", "104", "0.25"),
    tag("q-4", "104", "8"),
  ]
}

test "a label with no number has to be typed each time" {
  var desk = desk_with([])
  desk.press("nrim\r7\r1\rbase\r\r2\r")
  expect desk.tags() == [tag("rim", "7", "1"), tag("base", "7", "2")]
}

test "Enter in Count accepts a bag, and the next one starts at Grams with no count" {
  var desk = desk_with_tags([tag("F1")])
  desk.press("n4\r30\t6\r2\r")
  expect desk.tags()[1..] == [tag("F2", "1", "4"), tag("F3", "1", "30", 6), tag("F4", "1", "2")]
}

test "after Enter in Count, a label with no number has to be typed again" {
  var desk = desk_with([])
  desk.press("nrim\r7\r1\t3\rbase\r\r2\r")
  expect desk.tags() == [tag("rim", "7", "1", 3), tag("base", "7", "2")]
}

test "a bad weight or a label that's taken stays in the form" {
  var desk = desk_with(["A-2", "A-1"])
  expect shows(desk.press("n5x\r"), ["the weight should be in grams", "5x"])
  expect shows(desk.press("{backspace}\r"), ["A-2 is already in use as a label"])
  expect desk.app.version == 0
}

test "a bad count stays in the form, with the focus" {
  var desk = desk_with(["A-1"])
  opening = each("n5\t", "fe\t\t\t{backspace}")
  expect shows(desk.press("{opening}6x\r"), ["the count should be in digits", "Count  6x"])
  expect desk.app.version == 0
  desk.press("{backspace}\r")
  expect desk.tags().last()?.count == 6
}

test "a refusal takes her to a weight that she left empty" {
  var desk = desk_of_two()
  for keys in ["n\r", "\t3\r"] {
    expect shows(desk.press(keys), ["the weight should be in grams"])
  }

  expect shows(desk.press("7"), ["Label  S2 ", "Grams  7 ", "Count  3 "])
}

test "a refusal takes her to a label that she left empty" {
  var desk = desk_with([])
  expect shows(desk.press("n\r104\r5\r"), ["the label is blank"])
  expect shows(desk.press("Z"), ["Label  Z ", "Layer  104 ", "Grams  5 "])
}

test "a refused correction moves the focus only to an empty label, or else an empty weight" {
  (keys, focused) = each(
    ("{clear}\t\t{clear}\t", "Label"),
    ("\t\t{clear}\t", "Grams"),
    ("\t{clear}\t\t", "Count"),
    ("{clear} \t\t\t", "Count"),
  )
  var desk = desk_of_two()
  expect shows(desk.press("fe{keys}\r"), ["That wasn't done"])
  expect desk.session.focused_name() == focused
}

test "correcting a tag keeps the fragment's record" {
  var desk = desk_with(["A-1"])
  rows = rows_of(desk.press("2\rfeb\r{backspace}9\r5\r"))
  expect rows[3] == "A-1b 109 1 12.55 Greyware"
}

test "correcting a tag keeps its count, unless she changes that" {
  var desk = desk_with_tags([tag("B1", "104", "240", 18)])
  desk.press("feb\r\r\r")
  expect desk.tags() == [tag("B1b", "104", "240", 18)]
  desk.press("e\t\t\t{clear}\r")
  expect desk.tags() == [tag("B1b", "104", "240", 1)]
}

test "n takes the very tag that a correction replaced" with scenarios {
  with_dig(fabric_table, () => {
    run_add(tray_of_two)
    process = open_dig()
    press(process, "fe{clear}B7\r\r\rn\t\t{clear}B1\r\r240\t18\r", "Queued B1.")
    expect_totals(["104,waiting,,37,485.50"])
    process.type_text(escape)
    quit(process)
  })
}

test "a fragment is removed only after y, and the one in hand stays in hand" {
  var desk = desk_with(["A-1", "A-2", "A-3"])
  expect shows(desk.press("s1f{up}d"), ["Remove this fragment", "A-1, layer 104"])
  expect shows(desk.press("n"), ["3 waiting"])
  expect shows(desk.press("dyi"), ["2 waiting", "A-2, layer 104", "Temper: fine"])
  expect shows(desk.press("fdyi"), ["1 waiting", "A-3, layer 104"])
  expect shows(desk.press("fdydi"), ["0 waiting", "The queue is empty."])
}

test "other keys do nothing while she's asked about a removal, and Esc keeps the fragment"
    with scenarios {
  with_dig(fabric_table, () => {
    run_add(tray_of_two)
    process = open_dig()
    press(process, "f", "edit the tag")
    list = screen_of(process)
    press(process, "d", "Remove this fragment and its answers?")
    asked = screen_of(process)
    process.type_text("q1\r")
    expect process.wait_for_exit(1s) is none and screen_of(process) == asked
    process.type_text(escape)
    expect becomes_true(5s, () => screen_of(process) == list)
    expect_totals(["104,waiting,,19,245.50"])
    quit(process)
  })
}
