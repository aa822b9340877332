// All that's needed to make a window again.
import ./design { Design }
import ./picture { Picture }

pub data Recipe { design: Design, seed: u16 }

pub fn Recipe.picture(self) -> Picture { @design.picture(@seed) }
