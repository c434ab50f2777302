// Compares the lists of types, the records and the picks with a plain model of the sample table.
import ../dig { Dig }
import ../wording
import ./desk { Desk, desk_with, no_fit, one_away, pick_line, rows_under, shows }
import ./keys { Step, end }
import ./samples { add_recorded, cant_tell, sample_table, saw, tag, typology_of }

// The sample table, written out so that the model below uses none of the program's code.
table Ware | title: Str | colour: Str  | temper: Str | rim: Str {
  samian   | "Samian"   | "red"        | "fine"      | "bead"
  oxford   | "Oxford"   | "red orange" | "fine"      | "flanged"
  greyware | "Greyware" | "grey"       | "sand"      | "everted"
  shelly   | "Shelly"   | "grey"       | "shell"     | ""
}

fn Ware.cell(self, column: Str) -> Text {
  match column {
    "Colour" => @colour
    "Temper" => @temper
    "Rim form" => @rim
    else => ""
  }
}

// Returns the types that are at odds with exactly this many answers, as the screen words them.
fn wares_off_by(count: Size, answers: [Text]) -> List<Text> {
  Ware.all
    .filter(
      ware => count == answers.count(line => {
        (title, some(said)) = line.cut_text(": ") else panic("an answer has a title")
        cell = ware.cell(title)
        not cell.is_empty() and said != "can't tell" and not cell.words().has(said)
      })
    )
    .map(ware => Text(ware.title))
}

// Returns her answers after picking this ware, as the screen words them.
fn answers_after_picking(ware: Ware, answers: [Text]) -> List<Text> {
  answers.map(line => {
    if wares_off_by(0, [line]).has(ware.title) { return copy line }
    title = line.cut(':').0
    cell = ware.cell(title)
    "{title}: {if cell.contains(" ") { "can't tell" } else { cell }}"
  })
}

fn listed_under(title: Str, screen: Str) -> List<Text> {
  rows_under(title, screen).filter_map(
    row => Ware.all.first_where(ware => row.contains(ware.title)).map(ware => Text(ware.title))
  )
}

// Returns the answers that this step would record: hers, put right if it's a pick.
fn Desk.answers_to_record(self, step: Step?) -> List<Text> {
  answers = @answers()
  number = (step?.keys else "").to_int() else return answers
  near = wares_off_by(1, answers)
  picked = Ware.all.first_where(ware => near.find(ware.title) == number - 1) else return answers
  answers_after_picking(picked, answers)
}

fn check_lists(steps: [Step?]) {
  var desk = desk_with(["A-1", "A-2"])
  for step in steps {
    (held, fitting) = (desk.app.in_hand, wares_off_by(0, desk.answers_to_record(step)))
    screen = desk.press(step?.keys else "\r")
    if held is some(index) and screen.contains("Recorded ") {
      expect desk.app.dig.fragments[index].status == :recorded(Set.of(fitting))
    }

    if desk.app.in_hand is none { continue }
    expect listed_under("Matches (", screen) == wares_off_by(0, desk.answers())
    expect listed_under("One answer away (", screen) == wares_off_by(1, desk.answers())
  }
}

test "the screen lists just the matches and the near misses, and it's the matches that are recorded" (
  steps: List<Step?>,
) {
  check_lists(steps.first_items(30))
}

// Random steps seldom get as far as this.
test "a pick records the matches of the corrected answers" {
  check_lists([Step.none_of_these, :second_choice, :first_choice].map(step => some(step)))
}

// Expects the screen's numbers, and what this digit does, to be as the plain model has them.
fn Desk.check_digit(edit self, digit: Size) {
  index = @app.in_hand else panic("a fragment is in hand")
  (screen, answers, before) = (@press(""), @answers(), copy @app.dig.fragments)
  offered: List<Text> = if screen.contains(no_fit) { wares_off_by(1, answers) } else { [] }
  numbered = one_away(screen).filter(row => row[0].is_digit())
  expect numbered.size == offered.size and screen.contains(pick_line) == (offered.size > 0)
  for at, name in offered { expect numbered[at].starts_with("{at + 1} {name} if ") }
  if @app.prompt is not none { return }

  news = @press("{digit}")
  ware = Ware.all.first_where(ware => offered.find(ware.title) == digit - 1) else {
    expect @app.dig.fragments == before and @app.in_hand == index
    return
  }

  corrected = answers_after_picking(ware, answers)
  fitting = wares_off_by(0, corrected)
  fragment = @app.dig.fragments[index]
  expect fragment.observations.map(made => wording.observation(made, @app.dig.typology))
    == corrected
  expect fragment.status == :recorded(Set.of(fitting)) and fragment.tag == before[index].tag
  expect shows(news, ["Recorded {fragment.tag.label} as ", " {fitting.sorted().join(" / ")}."])
  expect @app.dig.fragments[1 - index] == before[1 - index]
}

test "each digit picks as in a plain model, whatever her answers" {
  colour = each(saw("colour", "red"), saw("colour", "orange"), saw("colour", "grey"))
  temper = each(saw("temper", "fine"), saw("temper", "sand"), saw("temper", "shell"))
  rim = each(saw("rim form", "bead"), saw("rim form", "everted"), cant_tell("rim form"))
  var dig = Dig.new(typology_of(sample_table))
  add_recorded(edit dig, tag("A-1", count: 2), [colour, temper, rim])
  dig.split(0, "A-2", 1, 1)
  for digit in 0..=4 {
    // The first fragment is waiting, and the second is recorded.
    for opening in ["", "f{end}\r"] {
      var desk = Desk.new(dig)
      desk.press(opening)
      desk.check_digit(digit)
    }
  }
}
