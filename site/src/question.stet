// What the page asks before it takes a drawing away.
import widgets/dialog

pub table Question | title: Str                         | detail: Str                           | accept: Str {
  wipe             | "Wipe this drawing?"               | ""                                    | "Wipe it"
  remove_only_mark | "Remove this drawing's only mark?" | ""                                    | "Remove it"
  melt             | "Melt this drawing down?"          | "The new window will take its place." | "Melt it down"
}

pub fn may(question: Question) -> Bool {
  await dialog.confirm(
    question.title,
    detail: question.detail,
    accept: question.accept,
    decline: "Keep it",
    is_destructive: true,
  )
}
