// The designs that a window can have. A seed picks one of many variations.
import random
import ./designs/fireworks
import ./designs/fish
import ./designs/lanterns
import ./designs/plain
import ./glazing { empty_window }
import ./picture { Picture }

pub table Design | label: Str  | title: Str {
  lanterns       | "Lanterns"  | "Lanterns under the moon"
  fish           | "Fish"      | "Koi round a lotus"
  fireworks      | "Fireworks" | "Fireworks over the pagoda"
  plain          | "Plain"     | "Plain glass"
}

pub fn Design.picture(self, seed: u16) -> Picture {
  var picture = empty_window(), rng = random.new(seed)
  match self {
    :lanterns => lanterns.draw(edit picture, edit rng)
    :fish => fish.draw(edit picture, edit rng)
    :fireworks => fireworks.draw(edit picture, edit rng)
    :plain => plain.draw(edit picture, edit rng)
  }

  picture
}

// The designs that the show goes through by itself.
pub const festival: List<Design> = [:lanterns, :fish, :fireworks]

pub table design_after(design: Design) -> Design {
  :lanterns            => :fish
  :fish                => :fireworks
  :fireworks or :plain => :lanterns
}
