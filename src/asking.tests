import ./tests/samples { cant_tell, has_part, sample_table, saw, typology_of }

fn next_title(source: Str, observations: [Observation]) -> Text {
  next_question(typology_of(source), observations)?.title else "done"
}

test "the question whose worst answer leaves the fewest types comes first" {
  source = "Type,Uneven,Even\nA,x,x\nB,x,x\nC,x,y\nD,y,y"
  expect next_title(source, []) == "Even"
  expect next_title(source, [cant_tell("even")]) == "Uneven"
  expect next_title(source, [saw("even", "x")]) == "done"
}

test "a tie goes to the finer division, and then to the column on the left" {
  expect next_title("Type,Two,Three\nA,x,x\nB,x,x\nC,y,y\nD,y,z", []) == "Three"
  expect next_title("Type,Left,Right\nA,x,x\nB,y,y", []) == "Left"
}

test "a column that's mostly unknown divides poorly, but is still worth asking" {
  source = "Type,Sparse,Full\nA,x,x\nB,,x\nC,,y\nD,,y"
  expect next_title(source, []) == "Full"
  expect next_title(source, [saw("full", "x")]) == "Sparse"
}

test "a rim question waits until she has said that there's a rim" {
  red = saw("colour", "red")
  expect next_title(sample_table, [red]) == "Has rim"
  expect next_title(sample_table, [red, has_part("rim", "yes")]) == "Rim form"
  expect next_title(sample_table, [red, has_part("rim", "no")]) == "done"
  expect next_title(sample_table, [red, Observation { topic: :part("rim"), answer: :cant_tell }])
    == "done"
}

test "without a rim, the next best question is asked" {
  source = "Type,Colour,Rim\nA,x,a\nB,x,b\nC,y,c"
  expect next_title(source, []) == "Has rim"
  expect next_title(source, [has_part("rim", "no")]) == "Colour"
}

test "a rim question is skipped though its heading ends in a question mark" {
  source = "Type,Everted rim?\nJar,yes\nBowl,no"
  expect next_title(source, [has_part("rim", "no")]) == "done"
  expect next_title(source, []) == "Has rim"
}

test "when nothing matches, the questions divide the near misses" {
  expect next_title(sample_table, [saw("colour", "orange"), saw("temper", "sand")]) == "Has rim"
}

test "a checking question tells the match from the near misses" {
  typology = typology_of(sample_table)
  expect next_question(typology, [saw("temper", "sand")]) is none
  expect checking_question(typology, [saw("temper", "sand")])?.title == "Colour"
  expect checking_question(typology, [saw("temper", "sand"), saw("colour", "grey")])?.title
    == "Has rim"
}

type Value = x | y | z
type Row = [List<Value>; 3]

// `shown` picks the value that the fragment has, from those that its type allows.
test "true answers end with the real type, and one slip leaves it on the screen" (
  real: Row,
  others: List<Row>,
  shown: u8,
  slip: (u8, Value)?,
) {
  var source = "Type,0,1,2"
  for at, row in [real] + others {
    source.add("\nT{at},{row.map(cell => cell.map(value => Text(value.name)).join("|")).join(",")}")
  }

  typology = typology_of(source)
  var observations = List<Observation>()
  while next_question(typology, observations) is some(question) {
    cell = real[question.title.to_int() else panic("the columns are numbered")]
    var value = if cell.is_empty() { Value.x } else { cell[Int(shown) % cell.size] }
    if slip is some((at, wrong)) and Int(at) % 3 == observations.size { value = wrong }
    observations.push(saw(question.title, value.name))
  }

  found = matching.matches(typology.types, observations)
  near = matching.near_misses(typology.types, observations)
  expect found.has(typology.types[0]) or (slip is not none and near.has(typology.types[0]))

  // The questions stop only when the matches agree on every column that wasn't asked about.
  for column in ["0", "1", "2"] {
    if is_answered(:feature(column), observations) { continue }
    cells = found.map(pot => (pot.values.get(column) else []).sorted())
    expect cells.all(cell => cell == cells[0])
  }
}

// The model below is written from the rules in NOTES.md, and uses none of the program's code.
type Part = rim | base
type Said = value(Value) | none_listed | unsure
type Presence = yes | no | unsure
type Rows = List<Row> where 1 <= it.size <= 8

data Case {
  rows: Rows,
  needs: [Part?; 3],
  answers: [Said?; 3],
  // What she said about each Part.
  parts: [Presence?; 2],
}

fn Case.choices(self, column: Size) -> List<Value> {
  Value.all.filter(value => @rows.any(row => row[column].has(value)))
}

fn allows(cell: [Value], said: Said?) -> Bool {
  cell.is_empty() or match said {
    some(:value(value)) => cell.has(value)
    some(:none_listed) => false
    some(:unsure) | none => true
  }
}

// Returns the rows that are at odds with exactly this many answers.
fn Case.rows_off_by(self, count: Size) -> List<Row> {
  @rows.filter(row => [0, 1, 2].count(column => not allows(row[column], @answers[column])) == count)
}

fn Case.best_title(self, candidates: [Row]) -> Text? {
  var best: (List<Int>, Size)? = none
  for column, needed in @needs {
    is_lacking = needed is some(part) and @parts[Int(part)] is some(:no | :unsure)
    if @answers[column] is not none or is_lacking { continue }
    answers = @choices(column).map(value => Said.value(value)) + [Said.none_listed]
    left = answers.map(said => Int(candidates.count(row => allows(row[column], said))))
    if not left.any(count => 0 < count < candidates.size) { continue }

    // Every question is given four answers, so that they can be compared from the worst down.
    score = (left + List.filled(4 - left.size, 0)).sorted().reversed()
    if best is not some((leading, _)) or score < leading { best = (score, column) }
  }

  (_, chosen) = try best
  if @needs[chosen] is some(part) and @parts[Int(part)] is none { return "Has {part.name}" }
  "{chosen}"
}

fn Case.source(self) -> Text {
  var source = "Type,0,1,2\n(needs),{@needs.map(part => Text(part?.name else "")).join(",")}"
  for at, row in @rows {
    source.add("\nT{at},{row.map(cell => cell.map(value => Text(value.name)).join("|")).join(",")}")
  }

  source
}

fn Case.observations(self) -> List<Observation> {
  var observations = List<Observation>()
  for column, said in @answers {
    answer: Answer = match said else continue {
      :value(value) => :saw(value.name)
      :none_listed => :none_of(@choices(column).map(value => Text(value.name)))
      :unsure => :cant_tell
    }

    observations.push(Observation { topic: :feature("{column}"), answer })
  }

  for part in Part.all {
    said = @parts[Int(part)] else continue
    answer: Answer = if said is :unsure { :cant_tell } else { :saw(said.name) }
    observations.push(Observation { topic: :part(part.name), answer })
  }

  observations
}

test "the next question and the check agree with a plain model, ties included" (case: Case) {
  // Random answers close most of the questions, so each case is also tried with few or none.
  var tried = copy case
  for column in 0..each(0..=3) { tried.answers[column] = none }
  (typology, observations) = (typology_of(tried.source()), tried.observations())
  (fitting, one_away) = (tried.rows_off_by(0), tried.rows_off_by(1))
  expect next_question(typology, observations)?.title
    == tried.best_title(if fitting.is_empty() { one_away } else { fitting })
  expect checking_question(typology, observations)?.title == tried.best_title(fitting + one_away)
}
