// Keeps a drawing in the page's address, so that it outlasts a reload and can be sent to a friend.
import browser
import icons { Icon }
import router
import widgets/toasts
import ./link { code_in, from_code, to_code }
import ./preview
import ./studio
import ./workshop

live code = if preview.if_drag_ended.is_painted() { to_code(preview.if_drag_ended) } else { "" }

// The code that was last read from the address or written to it.
var known_code = ""

task read_address {
  restart on router.fragment()

  arrived = code_in(router.fragment())
  if arrived != @known_code { open_link(arrived) }
  if router.fragment() != @known_code { write_code() }
}

fn open_link(arrived: Str) {
  if from_code(arrived) is some(recipe) {
    studio.close()
    workshop.receive(recipe)
    @known_code = arrived
  } else if not arrived.is_empty() {
    toasts.show("That link's noodles can't be read. It may have been cut short.", kind: :error)
  }
}

task write_address {
  restart on studio.is_changing_fast

  loop {
    await until @code != @known_code

    // A drag or a held key changes the code many times a second, and browsers limit how often an
    // address may change.
    if studio.is_changing_fast { await sleep(300ms) }
    write_code()
  }
}

fn write_code() {
  @known_code = @code
  router.replace("#{@code}")
}

action copy_link() {
  skip if running

  write_code()
  if await Clipboard.write("{window.location.href.cut('#').0}#{@code}") {
    toasts.show("Link copied. Your friend will get two noodles to pull.", kind: :success)
  } else {
    toasts.show(
      "This browser wouldn't copy the link. Send this page's address instead.",
      kind: :warning,
    )
  }
}

pub view ShareButton() {
  if workshop.recipe.is_painted() {
    <button on.click={copy_link()}><Icon name={icons.link}/>"Copy link for a friend"</button>
  }
}
