import ./samples { has_part, sample_table, saw, tag, typology_of }

fn app_with(labels: [Str], source: Str = sample_table) -> App {
  var site = Dig.new(typology_of(source))
  site.add(labels.map(label => tag(label)))
  App.new(site)
}

fn App.asked(self) -> Text { @prompt?.question.title else "nothing" }
fn App.observations(self) -> List<Observation> { @fragment()?.observations else [] }

test "she's asked until one type is left, and recording it brings up the next fragment" {
  var app = app_with(["a", "b"])
  expect app.asked() == "Temper" and not app.can_record()
  app.answer(:saw("sand"))
  expect app.asked() == "nothing"
  app.record()
  expect app.in_hand == 1 and app.asked() == "Temper" and app.version == 2
}

test "a skipped fragment comes round again with its answers" {
  var app = app_with(["a", "b"])
  app.answer(:saw("fine"))
  app.skip()
  app.answer(:saw("sand"))
  app.record()
  expect app.in_hand == 0 and app.observations() == [saw("temper", "fine")]
}

test "a check can expose a mistake, and a second look corrects it" {
  var app = app_with(["a"])
  app.answer(:saw("sand"))
  app.check()
  expect app.asked() == "Colour"
  app.answer(:saw("orange"))
  app.selected_answer = 0
  app.look_again()
  expect app.asked() == "Temper"
  app.answer(:saw("fine"))
  app.record()
  expect app.site.fragments[0].status == :recorded(Set.of(["Oxford"])) and app.in_hand is none
}

test "a check goes on past the question about the rim" {
  var app = app_with(["a"], "Type,Colour,Rim\nA,x,x\nB,y,y")
  app.answer(:saw("x"))
  app.check()
  app.answer(:saw("yes"))
  expect app.asked() == "Rim" and app.observations().has(has_part("rim", "yes"))
}

test "taking back an answer asks its question again" {
  var app = app_with(["a"])
  app.answer(:saw("fine"))
  app.answer(:cant_tell)
  app.take_back()
  expect app.observations() == [saw("temper", "fine")]
  app.take_back()
  app.take_back()
  expect app.observations().is_empty() and app.asked() == "Temper"
}

test "taking back a new answer about the rim keeps one from before its column needed a rim" {
  source = "Type,Lip,Rim form\nA,x,a\nB,x,b\nC,y,a\nD,y,b"
  var app = app_with(["a"], source)
  app.answer(:saw("x"))
  app.revise(typology_of(source + "\n(needs),rim,rim"))
  expect app.asked() == "Has rim"
  app.answer(each(Answer.saw("yes"), :saw("no"), :cant_tell))
  app.take_back()
  expect app.observations() == [saw("lip", "x")]
}
