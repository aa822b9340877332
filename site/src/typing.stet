// The state of the words' field: what's in it, and where on the glass its words are wanted.
import ./dab { Dab }
import ./edges { center }
import ./letters { Spelling }

pub var text = ""
pub var wanted = Dab.near(center)

pub live spelling = Spelling(@text)

pub fn set_text(typed: Str) { @text = typed }

pub fn move_to(dab: Dab) { @wanted = dab }

pub fn start_over() {
  @text = ""
  @wanted = Dab.near(center)
}
