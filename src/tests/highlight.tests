// Which answer is highlighted, and what Backspace and `a` do to it.
import extra/term_ui as ui
import server/scenarios
import ./desk { Desk, demo_desk, desk_of_two, desk_with, no_fit, shows }
import ./keys { Step, backspace, up }
import ./machine { frame_of, open_dig, press, quit, screen_of, with_dig }
import ./samples { demo_table, saved_pair }
import ../typology

const clay_question = "What can you see in the clay?"

test "Backspace takes back the slip, and keeps the answer before it" {
  var desk = demo_desk()
  expect shows(desk.press("54{backspace}"), [clay_question, "Matches (4)"])
  expect desk.answers() == ["Colour: grey"]
}

test "Backspace after a rim question keeps the rim, and then takes back one answer at a time" {
  var desk = demo_desk()
  for _ in 0..4 { desk.press("1") }
  expect desk.highlighted() == "Rim form: bead"
  expect shows(desk.press(backspace), ["What shape is the rim?", "Matches (2)"])
  kept: List<Text> = ["Colour: red", "Inclusions: nothing", "Has rim: yes"]
  expect desk.answers() == kept
  for left in reverse 0..3 {
    desk.press(backspace)
    expect desk.answers() == kept[..left]
  }
}

test "Backspace takes back a can't tell, and a none of these" {
  var desk = demo_desk()
  desk.press("1")
  for key in ["?", "0"] {
    expect shows(desk.press("{key}{backspace}"), [clay_question, "Matches (3)"])
    expect desk.answers() == ["Colour: red"]
  }
}

test "Backspace takes back the answer to a check" {
  var desk = demo_desk()
  desk.press("12c2")
  expect desk.highlighted() == "Surface: matt slip"
  desk.press(backspace)
  expect desk.answers() == ["Colour: red", "Inclusions: mica"]
}

test "a asks the latest question again" {
  var desk = demo_desk()
  expect shows(desk.press("11a"), [clay_question])
  expect shows(desk.press("2"), ["Matches (1)", "Oxford red-slip bowl  "])
  expect desk.answers() == ["Colour: red", "Inclusions: mica"]
}

test "Up moves from the latest answer" {
  var desk = demo_desk()
  expect shows(desk.press("1111{up}a"), ["Is any of the rim there?"])
}

test "a new answer to an old question keeps its place, and is highlighted" {
  var desk = demo_desk()
  desk.press("1111{up}{up}{up}a2")
  expect desk.answers()[0] == "Colour: orange" and desk.highlighted() == "Colour: orange"
  expect shows(desk.press(backspace), ["Matches (1)", "Samian bowl  "])
  expect desk.answers() == ["Inclusions: nothing", "Has rim: yes", "Rim form: bead"]
  expect desk.highlighted() == "Rim form: bead"
}

test "the latest answer is in view under a long question" {
  var source = "Type,A,B,C,D,E,F,G"
  for number in 1..=11 { source.add("\nPotter {number}" + ",{number}".repeat(7)) }
  var desk = desk_with(["A-1"], source)
  expect not desk.press("??????").contains("A: can't tell")
  expect desk.highlighted() == "F: can't tell"
}

test "while another list has Up and Down, the latest answer is underlined" {
  var desk = demo_desk()
  desk.press("5\t4{up}")
  runs = desk.draw().runs().flat_map(row => copy row)
  expect runs.filter(run => run.style.underline).map(run => run.text.trim()).join(", ")
    == "Inclusions: shell, identify"
  desk.press(backspace)
  expect desk.answers() == ["Colour: grey"]
}

fn Desk.topics(self) -> List<typology.Topic> {
  (@app.fragment()?.observations else []).map(made => copy made.topic)
}

// Returns the position in her answers of the one that the screen highlights.
fn Desk.highlighted_at(edit self) -> Size? { @answers().find(try @highlighted()) }

// Takes the step, and expects the highlight to go where it should, and the key to act on it.
fn Desk.check_step(edit self, step: Step) {
  (answers, topics, at) = (@answers(), @topics(), @highlighted_at())
  (asked, version) = (copy @app.prompt, @app.version)
  is_picking = step is :first_choice | :second_choice and @press("").contains(no_fit)
  @press(step.keys)
  last = Size.of(@answers().size - 1)
  match step {
    :first_choice | :second_choice | :none_of_these | :cant_tell => {
      if @app.version == version { return }  // That key wasn't offered.
      if is_picking {
        expect @highlighted_at() == last  // The next fragment has come up.
        return
      }

      topic = asked?.question.topic else panic("only a question can be answered")
      expect @highlighted_at() == (topics.find(topic) else topics.size)
    }
    :check => { expect @highlighted_at() == at }
    :ask_again => if at is some(row) {
      expect @app.prompt?.question.topic == topics[row] and @highlighted_at() == row
    }
    :take_back => if at is some(row) {
      // The demo's questions about a part are named after it, as "Rim form" is.
      part = if topics[row] is :part(name) { "{name} form" } else { "" }
      kept = answers.filter(line => line != answers[row] and line.lower_ascii().cut(':').0 != part)
      expect @answers() == kept and @highlighted_at() == last
    }
    :move_up => { expect @highlighted_at() == at.map(row => max(row - 1, 0)) }
    :move_down => {
      expect @highlighted_at() == at.map(row => min(row + 1, answers.size - 1))
    }
    :skip | :reopen => { expect @highlighted_at() == last }
  }
}

test "the highlight follows her answers, and Backspace and a act on it" (steps: List<Step>) {
  var desk = demo_desk()

  // The longer opening reaches the rim, which random steps seldom do.
  for _ in 0..each(0, 4) { desk.check_step(:first_choice) }
  for step in steps.first_items(30) { desk.check_step(step) }
}

test "after a pick, the next fragment's last answer is highlighted" {
  var desk = desk_of_two()
  desk.press("232s01{up}")
  desk.check_step(:first_choice)
  expect desk.app.in_hand == 0 and desk.highlighted() == "Surface: rough"
}

test "four answers and four Backspaces in one burst leave nothing" with scenarios {
  with_dig(demo_table(), saved_pair, () => {
    process = open_dig()
    unanswered = screen_of(process)
    process.type_text("1111{backspace}{backspace}{backspace}{backspace}")
    quit(process)

    reopened = open_dig()
    expect screen_of(reopened) == unanswered
    quit(reopened)
  })
}

test "a Backspace is saved, and the last answer is highlighted at the next start" with scenarios {
  with_dig(demo_table(), saved_pair, () => {
    first = open_dig()
    press(first, "12c2", "Surface: matt slip")
    first.type_text(backspace)
    quit(first)

    second = open_dig()
    expect screen_of(second).contains("Colour: red") and not screen_of(second).contains("Surface: ")
    expect ui.highlighted_text(frame_of(second)).cut('\n').1 == "Inclusions: mica"
    quit(second)
  })
}
