// The color, the size and the mirror that are picked, for whichever tool is in hand.
import ./brush { Brush }

pub var brush = Brush { hue: :gold, breadth: :medium, is_mirrored: false }

pub fn pick(chosen: Brush) { @brush = chosen }
