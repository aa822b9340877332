// What a press on the glass can do, while the paintbox is open.

pub table Tool | label: Str | advice: Str {
  brush        | "Brush"    | "Paint on the glass, and then fold it away."
  shape        | "Shape"    | "Drag an outline, and it fills with glass."
  words        | "Words"    | "Type your words, drag them, and place them."
  remove       | "Remove"   | "Press a stroke, a shape or words to remove it."
}
