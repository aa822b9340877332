// What a mark is made with. A shape has no use for the breadth, and words have none for the mirror.
import ./breadth { Breadth }
import ./glass { Hue }

pub data Brush { hue: Hue, breadth: Breadth, is_mirrored: Bool }
