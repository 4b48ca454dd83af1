// Catches the error of a text that can't be read.

import phrases { ReadReason }

pub type Form = brackets | conllu

// The line and the reason that the text is refused with, or none if it's read.
pub fn fault_in(form: Form, text: Str) -> (Int, ReadReason)? {
  {
    match form {
      :brackets => _ = phrases.read_brackets(text)
      :conllu => _ = phrases.read_conllu(text)
    }
  } catch e {
    return (e.line, e.reason)
  }

  none
}
