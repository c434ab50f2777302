// When the two lists of types go back to the top.
import ../matching
import ./desk { Desk, desk_of_three, desk_with, rows_under, shows }
import ./keys { backspace, end, escape, up }
import ./samples { crowded_table }

// Returns the first type in view among the matches, and among those that are one answer away.
fn tops(screen: Str) -> List<Text> {
  ["Matches (", "One answer away ("].map(title => {
    row = copy rows_under(title, screen)[0]
    Text(row.words().first_where(word => word.to_int() is none) else "")
  })
}

fn desk_with_forty_types() -> Desk {
  var source = "Type,Colour"
  for number in 1..=40 {
    source.add("\nT{number.zero_pad(2)},{if number <= 20 { "red" } else { "grey" }}")
  }

  desk_with(["F1", "F2"], source)
}

test "the lists go back to the top for the next fragment or a new answer, but not for Tab" {
  var desk = desk_with_forty_types()
  expect shows(desk.press("\t{end}"), ["T40"])
  expect tops(desk.press("s")) == ["T01", ""]
  expect shows(desk.press(end), ["F2, layer", "T40"])
  expect tops(desk.press("1")) == ["T01", "T21"]
  expect shows(desk.press("{end}\t{end}"), ["Matches (20)", "away (20)", "T20", "T40"])
  expect shows(desk.press("\t\t\t"), ["T20", "T40"])
  expect tops(desk.press("a2")) == ["T21", "T01"]
}

test "the lists are at the top when she comes back from another screen, however fast she types" {
  (away, is_burst) = (each("f", "t"), each(false, true))
  var desk = desk_with_forty_types()
  desk.press("\t{end}")
  if is_burst { desk.session.send_keys(away) } else { desk.press(away) }
  expect tops(desk.press("i")) == ["T01", ""]
}

table Move     | keys: Str {
  choose       | "1"
  choose_other | "2"
  none_of_them | "0"
  cant_tell    | "?"
  turn_page    | "m"
  check        | "c"
  ask_again    | "a"
  never_mind   | escape
  take_back    | backspace
  record       | "\r"
  skip         | "s"
  open_first   | "f{up}{up}\r"
  next_list    | "\t"
  stay         | "i"
  add          | "n1\r{escape}"
  reload       | "r"
  revise       | "r"
}

// Scrolls both lists of types to their ends, and leaves the focus where it was. Returns the keys.
fn Desk.scroll_down(edit self) -> Text {
  var typed = ""
  for _ in 0..3 {
    keys = if @session.focused_name() == "answers" { "\t" } else { "{end}\t" }
    @press(keys)
    typed.add(keys)
  }

  typed
}

// Scrolls before each move. `quick` gets that and the move as one burst.
fn check_scrolling(moves: [Move]) {
  var desk = desk_with(["F1", "F2"], crowded_table("T"))
  var quick = desk_with(["F1", "F2"], crowded_table("T"))
  desk.next_table = crowded_table("T")
  desk.press("")
  for at, move in moves {
    if move is :revise { desk.next_table = crowded_table("R{at}-") }
    quick.next_table = desk.next_table
    typed = desk.scroll_down()
    (scrolled, answers, held) = (desk.press(""), desk.answers(), desk.app.in_hand)
    var screen = desk.press(move.keys)
    burst = quick.press(typed + move.keys)
    fragment = desk.app.fragment() else continue
    types = desk.app.dig.typology.types
    firsts = [
      matching.matches(types, fragment.observations),
      matching.near_misses(types, fragment.observations),
    ].map(pots => Text(pots.first()?.name else ""))
    is_new = held is none
      or move is :skip | :open_first | :revise
      or screen.contains("Recorded ")
      or desk.answers() != answers
    expect tops(screen) == if is_new { firsts } else { tops(scrolled) }
    expect tops(burst) == tops(screen)

    // A list that was left alone really is scrolled.
    for list, top in tops(screen) { expect is_new or top.is_empty() or top != firsts[list] }
  }
}

type Moves = List<Move> where it.size <= 12

test "scrolled lists restart just when a fragment comes up, or its answers or the table change" (
  moves: Moves,
) {
  check_scrolling(moves)
}

// Random moves seldom get as far as these.
test "scrolled lists restart rightly at a second look, and for the last fragment in the queue" {
  opening: List<Move> = each([Move.choose, :ask_again][..], [Move.choose, :cant_tell, :record][..])
  check_scrolling(opening + [each(Move.all)])
}

test "the bag that comes up after a split or a join has its lists at the top" {
  var desk = desk_of_three(crowded_table("T"))
  desk.press("1s1s" + "\t".repeat(each(0..3)) + "s")
  _ = desk.scroll_down()
  for key in each("x3\r1\r", "jS1\r").chars { desk.press("{key}") }
  expect desk.tags().size != 3 and tops(desk.press("")) == ["T0", "T1"]
}
