// Answering questions, turning their pages and asking them again.
import server/scenarios
import ./desk { Desk, desk_with, desk_with_stamps, shows }
import ./keys { Step, backspace, down, escape, up }
import ./machine { expect_totals, open_dig, press, quit, run_add, screen_of, with_dig }
import ./samples { fabric_table, table_where_colour_needs, tray_of_two, typology_of }

test "each key answers a question, and the matches narrow" {
  var desk = desk_with(["A-1"])
  expect shows(desk.press(""), ["A-1, layer 104, 12.5 g", "Temper?", "3  shell", "Matches (4)"])
  expect shows(desk.press("1"), [
    "any of the rim there?",
    "Matches (2)",
    "Greyware if Temper is sand",
  ])
  expect shows(desk.press("2"), ["Has rim: no", "Colour?"])
  expect shows(desk.press("?"), ["Colour: can't tell", "Ambiguous: 2 types fit."])
  expect shows(desk.press("\r"), ["Recorded A-1.", "0 waiting, 1 recorded", "The queue is empty."])
}

test "Space is can't tell, and a fragment that she can't tell about fits every type"
    with scenarios {
  with_dig(fabric_table, () => {
    run_add(tray_of_two)
    process = open_dig()
    press(process, "   ", "Ambiguous: 4 types fit.")
    for row, title in ["Fabric", "Surface", "Colour"] {
      expect screen_of(process).lines()[5 + row].contains("{title}: can't tell")
    }

    press(process, "c", "No other question would tell these types apart.")
    press(process, "\r", "Recorded B1.")
    expect_totals(["104,ambiguous,A / B / C / D,18,240.00", "104,waiting,,1,5.50"])
    quit(process)
  })
}

test "Enter and keys that aren't offered do nothing while a question is waiting" {
  var desk = desk_with(["A-1"])
  expect desk.press("") == desk.press("\r4mca") and desk.app.version == 0
}

test "none of these leaves the near misses, and an earlier answer can be asked again" {
  var desk = desk_with(["A-1"])
  expect shows(desk.press("0"), ["Temper: not fine or sand or shell", "Matches (0)", "away (4)"])
  expect shows(desk.press("22"), ["No type fits every answer.", "Oxford if Temper is fine"])
  expect shows(desk.press("{up}{up}a"), ["Temper?", "never mind"])
  expect shows(desk.press(escape), ["No type fits every answer."])
  expect shows(desk.press("{up}{up}a1"), ["Temper: fine", "Matches (1)", "Press Enter"])
  expect shows(desk.press("{down}{down}{backspace}"), ["Matches (2)"])
}

test "a doesn't ask again about a column that needs a missing part, or has left the table" {
  source = "Type,Lip,Rim form\nA,x,a\nB,x,b\nC,y,a\nD,y,b"
  var desk = desk_with(["A-1"], source)
  desk.press("1")
  desk.app.revise(typology_of(source + "\n(needs),rim,rim"))
  desk.press(each("2", "?"))
  expect shows(desk.press("{up}a"), ["That question needs a part that this fragment lacks."])
  expect desk.app.prompt is none and desk.highlighted() == "Lip: x"

  desk.app.revise(typology_of(source.replace("Lip", "Rim edge")))
  expect shows(desk.press("{up}a"), ["That question is no longer in the table."])
  expect desk.app.prompt is none
}

test "more than nine choices come in pages" {
  var desk = desk_with_stamps(11)
  expect shows(desk.press(""), ["9  stamp 9", "m  more choices", "?  can't tell"])
  expect shows(desk.press("m"), ["1  stamp 10", "2  stamp 11"])
  expect shows(desk.press("mm2"), ["Stamp: stamp 11", "Matches (1)"])
}

test "none of these on the first page doesn't rule out the second" {
  var desk = desk_with_stamps(11)
  expect shows(desk.press("0"), ["2  stamp 11", "Matches (11)"])
  expect shows(desk.press("0"), ["Matches (0)", "One answer away (11)"])
}

type Stamps = Size where 2 <= it <= 30

// A step that's none turns the page, and she ends with "none of these".
test "an answer only names values that she was shown as choices" (
  count: Stamps,
  steps: List<Step?>,
) {
  var desk = desk_with_stamps(count)
  var shown = desk.press("")
  for keys in steps.first_items(20).map(step => step?.keys else "m") + ["0"] {
    screen = desk.press(keys)
    for made in desk.app.dig.fragments[0].observations {
      named: List<Text> = match made.answer {
        :saw(value) => [value]
        :none_of(values) => values
        :cant_tell => []
      }

      // Only a choice has two spaces before it.
      expect named.filter(value => not shown.contains("  {value} ")) == []
    }

    shown.add(screen)
  }
}

fn desk_where_rim_form_needs(cell: Str) -> Desk {
  desk_with(["F1"], "Type,Colour,Rim form\n(question),,-\n(needs),,{cell}\nA,red,bead\nB,red,plain")
}

test "a rim column with dashes under it needs a rim, and is asked by its name" {
  var desk = desk_where_rim_form_needs("-")
  expect shows(desk.press(""), ["Is any of the rim there?"])
  expect shows(desk.press("1"), ["Rim form?"])
}

test "a part's name may have a dash in it, or be in any script" {
  part = each("foot-ring", "ручка")
  var desk = desk_where_rim_form_needs(part)
  expect shows(desk.press(""), ["Is any of the {part} there?"])
}

const saved_single = `[{"tag":{"label":"F1","layer":"1","grams":10}}]`

test "a dash in the (needs) row isn't taken for a part" with scenarios {
  cell = each("-", "?", "–", "--", "None", "N/A")
  with_dig(table_where_colour_needs(cell), saved_single, () => {
    process = open_dig()
    press(process, "", "Colour?")
    press(process, "2\r", "Recorded F1.")
    quit(process)
    expect_totals(["1,identified,B,1,10.00"])
  })
}
