import ./tests/samples { lip_table, has_part, sample_table, saw, tag, typology_of }
import ./tray

fn app_with(labels: [Str], source: Str = sample_table) -> App {
  var dig = Dig.new(typology_of(source))
  dig.add(labels.map(label => tag(label)))
  App.new(dig)
}

fn App.asked(self) -> Text { @prompt?.question.title else "nothing" }
fn App.observations(self) -> List<Observation> { @fragment()?.observations else [] }

test "she's asked until one type is left, and recording it brings up the next fragment" {
  var app = app_with(["a", "b"])
  expect app.asked() == "Temper" and not app.can_record()
  app.answer(:saw("sand"))
  expect app.asked() == "nothing"
  app.record()
  expect app.in_hand == 1 and app.asked() == "Temper" and app.version == 2
}

test "a skipped fragment comes round again with its answers" {
  var app = app_with(["a", "b"])
  app.answer(:saw("fine"))
  app.skip()
  app.answer(:saw("sand"))
  app.record()
  expect app.in_hand == 0 and app.observations() == [saw("temper", "fine")]
}

test "a check can expose a mistake, and a second look corrects it" {
  var app = app_with(["a"])
  app.answer(:saw("sand"))
  app.check()
  expect app.asked() == "Colour"
  app.answer(:saw("orange"))
  app.selected_answer = 0
  app.look_again()
  expect app.asked() == "Temper"
  app.answer(:saw("fine"))
  app.record()
  expect app.dig.fragments[0].status == :recorded(Set.of(["Oxford"])) and app.in_hand is none
}

test "a check goes on past the question about the rim" {
  var app = app_with(["a"], "Type,Colour,Rim\nA,x,x\nB,y,y")
  app.answer(:saw("x"))
  app.check()
  app.answer(:saw("yes"))
  expect app.asked() == "Rim" and app.observations().has(has_part("rim", "yes"))
}

test "taking back an answer asks its question again" {
  var app = app_with(["a"])
  app.answer(:saw("fine"))
  app.answer(:cant_tell)
  app.take_back()
  expect app.observations() == [saw("temper", "fine")]
  app.take_back()
  app.take_back()
  expect app.observations().is_empty() and app.asked() == "Temper"
}

test "taking back a new answer about the rim keeps one from before its column needed a rim" {
  source = "Type,Lip,Rim form\nA,x,a\nB,x,b\nC,y,a\nD,y,b"
  var app = app_with(["a"], source)
  app.answer(:saw("x"))
  app.revise(typology_of(source + "\n(needs),rim,rim"))
  expect app.asked() == "Has rim"
  app.answer(each(Answer.saw("yes"), :saw("no"), :cant_tell))
  app.take_back()
  expect app.observations() == [saw("lip", "x")]
}

// A plain model of the fragments. Where the program has each fragment remember its past, this keeps
// a register of old tags, each with the ids of the fragments that have come of it.
data PlainFragment {
  id: Int,
  label: Text,
  layer: Text,
  count: Int,
  grams: Int,
  colour: Answer? = none,
}

data Entry { was: Tag, heirs: List<Int> }
data Shelf { fragments: List<PlainFragment>, register: List<Entry> = [] }

fn PlainFragment.tag(self) -> Tag { tag(@label, @layer, "{@grams}", @count) }

fn Shelf.pass_on(edit self, fragment: PlainFragment, heir: Int) {
  @register.push(Entry { was: fragment.tag(), heirs: [fragment.id] })
  for edit entry in @register {
    if entry.heirs.has(fragment.id) { entry.heirs.push(heir) }
  }
}

fn Shelf.split(edit self, at: Size, id: Int, label: Str, count: Int, grams: Int) {
  fragment = copy @fragments[at]
  if @fragments.any(other => other.label == label)
      or not (0 < count < fragment.count)
      or grams > fragment.grams {
    return
  }

  @pass_on(fragment, id)
  @fragments[at].count -= count
  @fragments[at].grams -= grams
  @fragments.insert(at, PlainFragment { ..fragment, id, label, count, grams })
}

fn Shelf.join(edit self, at: Size, label: Str) {
  into = @fragments.find_where(other => other.label == label) else return
  (held, other) = (copy @fragments[at], copy @fragments[into])
  if into == at or held.layer != other.layer { return }
  if held.colour is some(:saw(_)) and held.colour != other.colour { return }
  @pass_on(held, other.id)
  @pass_on(other, other.id)
  @fragments[into].count += held.count
  @fragments[into].grams += held.grams
  @fragments.remove(at)
}

fn Shelf.correct(edit self, at: Size, corrected: PlainFragment) {
  fragment = copy @fragments[at]
  is_taken = @fragments.any(other => other.id != fragment.id and other.label == corrected.label)
  if is_taken or corrected.count == 0 { return }
  @pass_on(fragment, fragment.id)
  @fragments[at] = corrected
}

fn Shelf.leaves_out(self, row: Tag) -> Bool {
  @fragments.any(fragment => {
    fragment.tag() == row
      or @register.any(entry => entry.was == row and entry.heirs.has(fragment.id))
  })
}

type Label = a | b | c | d | e | f
type Few = Int where 0 <= it <= 5

// What's none is left as it was.
data Correction { label: Label?, layer: Few?, count: Few?, grams: Few? }

type Chore =
  | split(Label, Few, Few)
  | join(Label)
  | correct(Correction)
  | see(Bool)
  | cant_tell
  | remove

test "bags are corrected, split, joined and left out of a tray as in a plain model" (
  chores: List<(u8, Chore)>,
) {
  var shelf = Shelf {
    fragments: [
      PlainFragment { id: -1, label: "a", layer: "1", count: 9, grams: 9 },
      PlainFragment { id: -2, label: "b", layer: "1", count: 4, grams: 4 },
      PlainFragment { id: -3, label: "c", layer: "2", count: 4, grams: 6 },
    ],
  }

  var seen = shelf.fragments.map(fragment => fragment.tag())
  var dig = Dig.new(typology_of(lip_table))
  dig.add(seen)
  var app = App.new(dig)
  for id, (choice, chore) in chores.first_items(40) {
    if shelf.fragments.is_empty() { break }
    at = choice % shelf.fragments.size
    app.selected_fragment = at
    app.open_selected()
    match chore {
      :split(label, count, grams) => {
        shelf.split(at, id, label.name, count, grams)
        app.start_splitting()
        app.fill_in(label.name, "{count}", "{grams}")
      }
      :join(label) => {
        shelf.join(at, label.name)
        app.start_joining()
        app.fill_in(label.name)
      }
      :correct(change) => {
        var fragment = copy shelf.fragments[at]
        if change.label is some(label) { fragment.label = label.name }
        if change.layer is some(layer) { fragment.layer = "{layer}" }
        if change.count is some(count) { fragment.count = count }
        if change.grams is some(grams) { fragment.grams = grams }
        shelf.correct(at, fragment)
        app.start_correcting()
        app.fill_in(fragment.label, "{fragment.count}", "{fragment.grams}", fragment.layer)
      }
      :see(_) | :cant_tell => if shelf.fragments[at].colour is none {
        answer: Answer = match chore {
          :see(is_red) => :saw(if is_red { "red" } else { "grey" })
          else => :cant_tell
        }

        shelf.fragments[at].colour = answer
        app.answer(answer)
      }
      :remove => {
        shelf.fragments.remove(at)
        app.remove_selected()
      }
    }

    expect app.dig.fragments.map(
      fragment => (copy fragment.tag, copy fragment.observations.first()?.answer)
    ) == shelf.fragments.map(fragment => (fragment.tag(), copy fragment.colour))
    for fragment in shelf.fragments { seen.push_unique(fragment.tag()) }
    expect tray.new_tags(seen, app.dig.fragments) == seen.filter(row => not shelf.leaves_out(row))
  }
}

// Submits the form, if one is open, and closes it.
fn App.fill_in(edit self, label: Str, count: Str = "", grams: Str = "", layer: Str = "") {
  match edit @dialog {
    some(:adding(form) | :correcting(_, form)) => form = TagForm { label, layer, grams, count }
    some(:splitting(_, form)) => form = SplitForm { label, grams, count }
    some(:joining(_, form)) => form = JoinForm { label }
    some(:removing) | none => {}
  }

  @submit_form()
  @dialog = none
}
