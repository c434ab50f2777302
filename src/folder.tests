import system { FakeDisk }
import ./matching { Observation }
import ./tests/samples { add_recorded, cant_tell, has_part, sample_table, saw, tag }

fn disk_with_table() -> FakeDisk {
  var disk = FakeDisk.new()
  disk.files["dig/types.csv"] = copy sample_table.bytes
  disk
}

with Fs, Disk, FileInfo, FileControl = disk_with_table()

// This was saved before fragments had counts. Later versions have to read it too.
const saved_answers = `[{"tag":{"label":"a","layer":"1","grams":2.50},"observations":[`
  + `{"topic":{"feature":"colour"},"answer":{"saw":"red"}},`
  + `{"topic":{"part":"rim"},"answer":{"saw":"no"}},`
  + `{"topic":{"feature":"temper"},"answer":"cant_tell"},`
  + `{"topic":{"feature":"glaze"},"answer":{"none_of":["green"]}}],`
  + `"status":{"recorded":["Samian","Oxford"]}}]`

test "a new dig is empty, and what's saved is read back" {
  var dig = load("dig")
  expect dig.fragments.is_empty()
  unglazed = Observation { topic: :feature("glaze"), answer: :none_of(["green"]) }
  add_recorded(edit dig, tag("a", "1", "2.5"), [
    saw("colour", "red"),
    has_part("rim", "no"),
    cant_tell("temper"),
    unglazed,
  ])
  save("dig", dig)
  expect io.read_text("dig/finds.json") == saved_answers
    .replace("2.50", `2.50,"count":1`)
    .replace(`"Oxford"]}`, `"Oxford"]},"former_tags":[]`)
  expect load("dig") == dig

  io.save("dig/finds.json", saved_answers)
  expect load("dig") == dig
}

test "a table that was revised between runs requeues too" {
  io.save("dig/finds.json", saved_answers)
  io.save("dig/types.csv", sample_table.replace("Samian,red", "Samian,orange"))
  expect load("dig").fragments[0].status == :requeued(Set.of(["Samian", "Oxford"]))
}

test "a damaged file is refused, and isn't taken for an empty one" {
  damaged = each(
    "",
    "[",
    saved_answers.replace("2.50", "-1"),
    saved_answers.replace("2.50", `2.50,"count":0`),
    saved_answers.replace("status", "state"),
  )
  io.save("dig/finds.json", damaged)
  expect load("dig") fails Mistake { .. }
}

test "a mistake names its file" {
  io.save("dig/types.csv", "Type,Colour\nA")
  expect load("dig") fails Mistake {
    message: "types.csv: row 2: it has 1 cell, and the header has 2",
  }

  io.remove("dig/types.csv")
  expect load("dig") fails Mistake { message: "dig/types.csv: no such file or folder" }
}

test "any fragments are read back as they were saved" (fragments: List<Fragment>) {
  var numbered = copy fragments
  for at, edit fragment in numbered { fragment.tag.label = "{at}: {fragment.tag.label}" }
  dig = Dig.restore(read_types("dig"), numbered)
  save("dig", dig)
  expect load("dig") == dig
}
