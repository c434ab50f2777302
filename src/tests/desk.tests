// Runs the view with no terminal, so that a test can see both the screen and the App.
import extra/term_ui as ui
import extra/tui
import ../app { App }
import ../dig { Dig }
import ../fragment { Tag }
import ../view
import ../wording
import ./samples { demo_table, fabric_table, lip_table, sample_table, tag, typology_of }

const revised_table = sample_table + "\nBurnished,black,sand,everted"

// `next_table` is the one that r loads.
pub data Desk { app: App, session: ui.Session, next_table: Text = revised_table }

pub fn Desk.new(take dig: Dig) -> Desk {
  Desk { app: App.new(dig), session: ui.Session.new((80, 24)) }
}

pub fn desk_with_tags(tags: [Tag], source: Str = sample_table) -> Desk {
  var dig = Dig.new(typology_of(source))
  dig.add(tags)
  Desk.new(dig)
}

pub fn desk_with(labels: [Str], source: Str = sample_table) -> Desk {
  desk_with_tags(labels.map(label => tag(label, "104", "12.5")), source)
}

pub fn demo_desk() -> Desk { desk_with(["A-1", "A-2", "A-3"], demo_table()) }

pub fn desk_of_two(source: Str = fabric_table) -> Desk {
  desk_with_tags([tag("B1", "104", "240", 18), tag("S1", "104", "5.5")], source)
}

pub fn desk_of_three(source: Str = lip_table) -> Desk {
  desk_with_tags(
    [tag("B1", "104", "240", 18), tag("S1", "104", "5.5"), tag("S2", "109", "7")],
    source,
  )
}

pub fn desk_with_stamps(count: Size) -> Desk {
  var source = "Type,Stamp"
  for number in 1..=count { source.add("\nPotter {number},stamp {number}") }
  desk_with(["A-1"], source)
}

pub fn Desk.draw(edit self) -> tui.Frame {
  @session.render((edit provider) => with ui.View = edit provider {
    view.show(edit @app, () => typology_of(@next_table))
  })
}

// Returns the text on the screen after these keys.
pub fn Desk.press(edit self, keys: Str) -> ignorable Text {
  @session.send_keys(keys, uses_alt: false)
  @draw().text()
}

pub fn Desk.tags(self) -> List<Tag> { @app.dig.fragments.map(fragment => copy fragment.tag) }

pub fn Desk.answers(self) -> List<Text> {
  fragment = @app.fragment() else return []
  fragment.observations.map(made => wording.observation(made, @app.dig.typology))
}

// Returns the answer that the screen highlights, which may wrap.
pub fn Desk.highlighted(edit self) -> Text? {
  (_title_bar, rows) = ui.highlighted_text(@draw()).cut('\n')
  (try rows).lines().join(" ")
}

pub const no_fit = "No type fits every answer."
pub const pick_line = "Press a type's number to pick it."

pub fn shows(screen: Str, parts: [Str]) -> Bool { parts.all(part => screen.contains(part)) }

// Returns the screen's lines with single spaces and no borders.
pub fn rows_of(screen: Str) -> List<Text> {
  screen.lines().map(line => line.replace("│", " ").words().list().join(" "))
}

// Returns the rows of the panel with this title, which is in the right half of the screen.
pub fn rows_under(title: Str, screen: Str) -> List<Text> {
  (_, some(below)) = screen.cut_text(title) else panic("there's no panel called {title}")
  var rows = List<Text>()
  for line in below.lines()[1..] {
    right = line.char_list()[40..].map(char => "{char}").join("")
    if right.starts_with("╰") { break }
    rows.extend(rows_of(right))
  }

  rows
}

pub fn one_away(screen: Str) -> List<Text> {
  rows_under("One answer away (", screen.replace("┃", " ")).filter(row => not row.is_empty())
}
