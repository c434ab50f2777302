// How tags, answers and records are put into words.
import ./asking
import ./fragment { Fragment, Grams, Status, Tag }
import ./matching { Observation, rules_out }
import ./paging
import ./totals { Verdict, verdict_of }
import ./typology { PotType, Topic, Typology }

// The room that's left for a message at 80 by 24, under a full page of choices.
const message_columns = 80
const message_rows = 2

pub fn grams(weight: Grams) -> Text { weight.text().without_trailing_zeros() }

pub fn tag(of: Tag) -> Text {
  sherds = if of.count == 1 { "" } else { "{of.count} sherds, " }
  "{of.label}, layer {of.layer}, {sherds}{grams(of.grams)} g"
}

pub fn verdict(of: Verdict) -> Text {
  match of.kind {
    :identified => of.type_names()
    :ambiguous => "ambiguous: {of.type_names()}"
    :unidentified | :waiting => of.kind.name
  }
}

pub fn status(of: Status) -> Text {
  if of is :requeued(names) {
    return "requeued, was {verdict(verdict_of(:recorded(names)))}"
  }

  verdict(verdict_of(of))
}

// Gives just the number of types, if their names would crowd out the next question.
pub fn recorded_as(fragment: Fragment) -> Text {
  :recorded(names) = fragment.status else panic("the fragment is recorded")
  message = "Recorded {fragment.tag.label} as {status(fragment.status)}."
  if names.size > 1 and paging.rows_for(message, message_columns) > message_rows {
    return "Recorded {fragment.tag.label} as ambiguous: {names.size} types fit."
  }

  message
}

pub fn observation(made: Observation, typology: Typology) -> Text {
  answer = match made.answer {
    :saw(key) => values([key], made.topic, typology)
    :none_of(keys) => "not {values(keys, made.topic, typology)}"
    :cant_tell => "can't tell"
  }

  "{title(made.topic, typology)}: {answer}"
}

// Says which answer would have to change for a near miss to match.
pub fn condition(pot: PotType, observations: [Observation], typology: Typology) -> Text {
  objection =
    observations.first_where(made => rules_out(made, pot)) else panic("an answer rules it out")
  :feature(feature) = objection.topic else panic("only a feature rules out a type")
  "if {title(objection.topic, typology)} is {values(pot.values[feature], objection.topic, typology)}"
}

fn title(topic: Topic, typology: Typology) -> Text {
  if asking.question_about(topic, typology) is some(question) { return question.title }
  (:feature(key) | :part(key)) = topic
  "{key} (not in the table)"
}

// A value that has left the table is shown by its key.
fn values(keys: [Text], topic: Topic, typology: Typology) -> Text {
  choices = asking.question_about(topic, typology)?.choices else []
  keys.map(key => choices.first_where(choice => choice.key == key)?.label else key).join(" or ")
}
