// The project's table of known types, and the questions that it lets us ask.
//
// Traits, parts and values are known by their `unicode.name_key`, so that answers still apply after
// the table's rows and columns have been moved, or its capitals changed.

// What a question is about. A `part` asks whether the fragment has one, such as a rim.
pub type Topic = feature(Text) | part(Text)

pub data Choice { key: Text, label: Text }

pub data Question {
  topic: Topic,
  title: Text,
  prompt: Text,
  choices: List<Choice>,
  // The part that a fragment must have for this question to be answered.
  needs: Text? = none,
}

// `values` has what the type can show for each trait. A trait that's missing could be anything.
pub data PotType { name: Text, values: Map<Text, List<Text>> }

pub data Typology { questions: List<Question>, types: List<PotType> }
