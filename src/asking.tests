import ./samples { cant_tell, has_part, sample_table, saw, typology_of }

fn next_title(source: Str, observations: [Observation]) -> Text {
  next_question(typology_of(source), observations)?.title else "done"
}

test "the question whose worst answer leaves the fewest types comes first" {
  source = "Type,Uneven,Even\nA,x,x\nB,x,x\nC,x,y\nD,y,y"
  expect next_title(source, []) == "Even"
  expect next_title(source, [cant_tell("even")]) == "Uneven"
  expect next_title(source, [saw("even", "x")]) == "done"
}

test "a tie goes to the finer division, and then to the column on the left" {
  expect next_title("Type,Two,Three\nA,x,x\nB,x,x\nC,y,y\nD,y,z", []) == "Three"
  expect next_title("Type,Left,Right\nA,x,x\nB,y,y", []) == "Left"
}

test "a column that's mostly unknown divides poorly, but is still worth asking" {
  source = "Type,Sparse,Full\nA,x,x\nB,,x\nC,,y\nD,,y"
  expect next_title(source, []) == "Full"
  expect next_title(source, [saw("full", "x")]) == "Sparse"
}

test "a rim question waits until she has said that there's a rim" {
  red = saw("colour", "red")
  expect next_title(sample_table, [red]) == "Has rim"
  expect next_title(sample_table, [red, has_part("rim", "yes")]) == "Rim form"
  expect next_title(sample_table, [red, has_part("rim", "no")]) == "done"
  expect next_title(sample_table, [red, Observation { topic: :part("rim"), answer: :cant_tell }])
    == "done"
}

test "without a rim, the next best question is asked" {
  source = "Type,Colour,Rim\nA,x,a\nB,x,b\nC,y,c"
  expect next_title(source, []) == "Has rim"
  expect next_title(source, [has_part("rim", "no")]) == "Colour"
}

test "when nothing matches, the questions divide the near misses" {
  expect next_title(sample_table, [saw("colour", "orange"), saw("temper", "sand")]) == "Has rim"
}

test "a checking question tells the match from the near misses" {
  typology = typology_of(sample_table)
  expect next_question(typology, [saw("temper", "sand")]) is none
  expect checking_question(typology, [saw("temper", "sand")])?.title == "Colour"
  expect checking_question(typology, [saw("temper", "sand"), saw("colour", "grey")])?.title
    == "Has rim"
}

type Value = x | y | z
type Row = [List<Value>; 3]

// `shown` picks the value that the fragment has, from those that its type allows.
test "true answers end with the real type, and one slip leaves it on the screen" (
  real: Row,
  others: List<Row>,
  shown: u8,
  slip: (u8, Value)?,
) {
  var source = "Type,0,1,2"
  for at, row in [real] + others {
    source.add("\nT{at},{row.map(cell => cell.map(value => Text(value.name)).join("|")).join(",")}")
  }

  typology = typology_of(source)
  var observations = List<Observation>()
  while next_question(typology, observations) is some(question) {
    cell = real[question.title.to_int() else panic("the columns are numbered")]
    var value = if cell.is_empty() { Value.x } else { cell[Int(shown) % cell.size] }
    if slip is some((at, wrong)) and Int(at) % 3 == observations.size { value = wrong }
    observations.push(saw(question.title, value.name))
  }

  found = matching.matches(typology.types, observations)
  near = matching.near_misses(typology.types, observations)
  expect found.has(typology.types[0]) or (slip is not none and near.has(typology.types[0]))

  // The questions stop only when the matches agree on every column that wasn't asked about.
  for column in ["0", "1", "2"] {
    if is_answered(:feature(column), observations) { continue }
    cells = found.map(pot => (pot.values.get(column) else []).sorted())
    expect cells.all(cell => cell == cells[0])
  }
}
