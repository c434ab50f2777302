// What any rule, file or form fails with when it refuses something.
import system

// Something that the user has to correct.
pub data Mistake { message: Text }

pub Mistake is Shown {
  fn text(self) -> LogLine { system.unquoted_line(@message) }
}

pub fn Mistake.within(self, place: Str) -> Mistake { Mistake { message: "{place}: {@message}" } }
