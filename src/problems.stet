// Where something is drawn, and what's wrong there.
import printf

pub data Place { file: Text, line: Int }

pub Place is Shown {
  fn text(self) -> Text { "{printf.replace_control_chars(@file)}:{@line}" }
}

pub data Problem { place: Place, message: Text }

pub Problem is Shown {
  fn text(self) -> Text { "{@place}: {@message}" }
}

// The failure for charts that can't be used.
pub data Refused { problems: List<Problem> }

pub fn refuse_if_any(problems: [Problem]) {
  claim succeeds == problems.is_empty()
  claim if fails refused { refused.problems == problems }

  if not problems.is_empty() { fail Refused { problems } }
}

pub fn refuse(place: Place, message: Str) -> never {
  fail Refused { problems: [Problem { place, message }] }
}
