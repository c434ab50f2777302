// How this run's saves have gone, and all that she's told about one that failed.
import system

// A save that failed. If it `is_undone`, finds.json doesn't have the change.
pub data Unsaved { cause: Text, is_undone: Bool }

pub Unsaved is Shown {
  fn text(self) -> LogLine {
    system.unquoted_line(
      if @is_undone { @cause } else { "{@cause}, and the file may have the change" }
    )
  }
}

// Saves are `failing` until a later change is saved. Both cases hold the latest failure.
pub type Saves = all_saved | failing(Unsaved) | recovered(Unsaved)

pub fn Saves.after_failure(self, failure: Unsaved) -> Saves {
  // Undoing this change doesn't take an earlier one out of the file.
  is_file_in_doubt = self is :failing(earlier) and not earlier.is_undone
  :failing(Unsaved { ..failure, is_undone: failure.is_undone and not is_file_in_doubt })
}

// A save replaces the whole file, so it also undoes a change that was left there.
pub fn Saves.after_saved_change(self) -> Saves {
  :failing(failure) = self else return self
  :recovered(Unsaved { ..failure, is_undone: true })
}

// Returns what stays on the screen while saves are failing.
pub fn Saves.warning(self) -> Text? {
  :failing(failure) = self else return none
  if failure.is_undone {
    return "That wasn't done, because it couldn't be saved: {failure.cause}"
  }

  "That couldn't be saved or undone, so finds.json may have it: {failure.cause}"
}

// Returns what she's told when the run ends. She may have left before the warning was drawn, and
// it goes with the screen.
pub fn Saves.report(self) -> LogLine? {
  match self {
    :all_saved => none
    :failing(failure) | :recovered(failure) => "a change couldn't be saved: {failure}"
  }
}
