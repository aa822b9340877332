// The state of the words' field: what's in it, and where on the glass its words are wanted.
import ./dab { Dab }
import ./letters { Spelling }
import ./picture { height, width }

const middle = Dab { x: width / 2, y: height / 2 }

pub var text = ""
pub var wanted = middle

pub live spelling = Spelling(@text)

pub fn set_text(typed: Str) { @text = typed }

pub fn move_to(dab: Dab) { @wanted = dab }

pub fn start_over() {
  @text = ""
  @wanted = middle
}
