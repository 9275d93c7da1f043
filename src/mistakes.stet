// What's wrong with the input, in words for the reporter who has to mend it.

// The code that finds a problem doesn't know which line it's reading.
pub data Problem { message: Text }

pub data Mistake { line_number: Int, message: Text }

pub fn Problem.at(self, line_number: Int) -> Mistake { Mistake { line_number, message: @message } }

// The input has these mistakes, so there's no account to print.
pub data Refusal { mistakes: List<Mistake> }

pub fn refuse_any(take mistakes: List<Mistake>) {
  if not mistakes.is_empty() { fail Refusal { mistakes } }
}
