// Generated keys, at any speed and on a screen of any size. The tests of each key are in tests/.
import ./matching
import ./tests/desk { Desk, desk_of_three, desk_of_two, desk_with, desk_with_tags }
import ./tests/keys { Step, clear, end, escape }
import ./tests/samples { demo_table, tag }

test "any keys on a screen of any size leave true records" (
  choices: List<u8>,
  columns: u8,
  rows: u8,
) {
  var desk = desk_with(["A-1", "A-2", "A-3"])
  desk.session.resize((Int(columns), Int(rows)))
  desk.press("")
  for choice in choices.first_items(60) {
    events = desk.session.active_events().filter(event => event is not :key(:char('q'), _))
    desk.session.send_event(events[choice % events.size])
    desk.press("")
    for fragment in desk.app.dig.fragments {
      if fragment.status is :recorded(names) {
        expect names == matching.match_names(desk.app.dig.typology.types, fragment.observations)
      }
    }
  }
}

// A list estimates the length of its scrollbar, and that varies with the frames that it has drawn.
fn without_scrollbars(frame: tui.Frame) -> List<(Char, tui.Style)> {
  var cells = List<(Char, tui.Style)>()
  for run in frame.runs().flat_map(row => copy row) {
    for char in run.text.chars {
      cells.push(if char == '┃' { (' ', tui.Style {}) } else { (char, run.style) })
    }
  }

  cells
}

// Two desks that get the same keys. `slow` draws after each, and `quick` gets them in one burst.
type Twins { slow: Desk, quick: Desk }

fn Twins.new(desk: Desk) -> Twins {
  Twins { slow: Desk.new(desk.app.dig.value), quick: Desk.new(desk.app.dig.value) }
}

fn Twins.press(edit self, keys: Str) {
  @slow.press(keys)
  @quick.session.send_keys(keys, uses_alt: false)
}

fn Twins.send(edit self, event: tui.Event) {
  @slow.session.send_event(event)
  @slow.press("")
  @quick.session.send_event(event)
}

fn Twins.expect_same(edit self) {
  expect without_scrollbars(@quick.draw()) == without_scrollbars(@slow.draw())
  expect @quick.app == @slow.app
}

test "keys in a burst do the same as keys typed slowly" (choices: List<u8>) {
  count = each(1, 18)
  tags = ["A-1", "A-2", "A-3"].map(label => tag(label, "104", "12.5", count))
  var twins = Twins.new(desk_with_tags(tags, demo_table()))
  twins.press("11")
  for choice in choices.first_items(30) {
    keys = twins.slow.session.active_events()
      .filter(event => event is :key(key, _) and key != :char('q'))
    twins.send(keys[choice % keys.size])
  }

  twins.expect_same()
}

table Errand | keys: Str {
  split      | "x2\r1\r"
  join_back  | "j\r"
  join_other | "j{clear}S1\r"
  add        | "n3\t4\r"
  close      | escape
  choose     | "1"
  next_list  | "\t"
  to_end     | end
  skip       | "s"
}

type Errands = List<Errand> where it.size <= 10

test "forms that are filled in a burst do the same as when they're filled slowly" (
  errands: Errands,
) {
  var twins = Twins.new(desk_of_three(demo_table()))
  for errand in errands {
    if errand is :to_end {
      twins.press(errand.keys)
    } else {
      for key in errand.keys.chars { twins.press("{key}") }
    }
  }

  twins.expect_same()
}

type Keys = List<Step?> where it.size <= 15

test "picks in a burst do the same as picks that are typed slowly" (steps: Keys) {
  var twins = Twins.new(desk_of_two())

  // Both fragments start with types to pick.
  for keys in ["2", "3", "2", "s", "0", "1"] + steps.map(step => step?.keys else "\r") {
    twins.press(keys)
  }

  twins.expect_same()
}
