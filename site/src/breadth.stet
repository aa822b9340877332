// The three sizes, which set how wide a stroke is and how tall words are.

pub table Breadth | label: Str     | radius: F64 | letter_height: Int {
  fine            | "Fine brush"   | 6.0         | 48
  medium          | "Medium brush" | 15.0        | 80
  broad           | "Broad brush"  | 34.0        | 128
}
