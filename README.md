# The Noodle Window

Two speckled noodles of glass are stretched and folded nine times, until their 1,024 strands line up into a stained glass window of lanterns, fish or fireworks. Then they gather back into two, and a new pair comes down.

- **Watch** at your own pace, or pick the next window.
- **Drag** right on the picture to fold, and left to unfold. The slider and the arrow keys do that too.
- **Paint** strokes, solid shapes and typed words on the window or on plain glass, and then **Fold it away**. The show waits for you from then on, and Wipe and a new window both ask before they take a drawing away.
- **Copy link for a friend,** who gets two noodles to pull. The drawing is in the link itself, and isn't stored anywhere else. It can have 4,000 points, which makes a link of about 16,000 characters, or more with many small marks.

It's written in Stet, whose pages are experimental, and has been tried only in Chromium. These need Node 22.15 or later, the tests need Chromium, and the scripts in test/ need Python 3.10 too.

    stet run --watch    # serves the page
    stet test           # runs the tests, and with --scripts those in test/
    stet prove          # proves the claims
    stet release        # writes the site to site/dist

## The paintbox

A drawing is made of *marks*, which lie in the order that they were made. A mark is a stroke, a shape or one placing of words. The paintbox always opens with Brush.

- **Brush** paints a stroke. Once its path touches the glass, even between two positions of the pointer, the stroke is the whole drag, from its press. A path that never touches the glass makes nothing.
- **Shape** shows an outline as it's dragged, and closes it with a straight line however the drag ends. The outline is the whole drag, from its press, even on the frame or the wall, and the closing line joins its two ends, however far off they are. All that it winds round becomes glass, and lead follows the whole outline. A loop that's wound back the other way leaves a hole. Fewer than three points make nothing, and nor does an outline that neither touches the glass nor winds round it.
- **Words** shows what's typed as leaded capitals, 48, 80 or 128 units tall, in centered lines that wrap at spaces. They're never mirrored, and always lie wholly on the glass. Letters in the color Lead are edged with pearl, so that they can be read.
  - Each placing starts in the middle. A press or a drag on the glass moves it, even before anything is typed, and Up and Down in the field move it 16 units.
  - Enter, Place words, another tool or Fold it away places the words. If they can't be placed, the caption says why, and those four do nothing.
  - While the field has anything in it, Enter is for the words, whatever was last clicked or tapped, and holding it does nothing more. But an open dialog takes Enter, and so does a button that was reached by keys. A press on the glass doesn't move the focus, so such a button keeps Enter after one.
  - Escape, a reload or another drawing's link drops unplaced words. Undo, Redo and Wipe leave them alone. Ctrl+Z in the field affects only its text, unless it's empty, and then it undoes a step of the drawing.
- **Remove** takes off the topmost mark under a press, with its mirror image, and leaves the window and the link as if it had never been made. A stroke or a shape is hit on its glass or its lead, and words anywhere in the rectangle round them. Removing the only mark asks first.

Nothing is painted before the strands have settled, so a drag that's pressed earlier counts from its first move after that. A drag that makes nothing is no step, and leaves Redo alone. Words and Remove need the pointer on the glass.

In a high contrast theme, the colors show as themselves, and the sizes as dots. The picked color is then square, with a ring round it.

## A greeting's name

A drawing with placed words has a *name*, which is each placing's words as the glass spells them, with ` / ` between placings. The placing with the highest center comes first. In a tie it's the one whose center is leftmost, and then the earliest. Words count even if later paint covers them, and words that are still in the field don't.

- **The tab's title** is the name, and then ` - The Noodle Window`. There, a name of more than 60 characters is cut to its first 59 and `…`.
- **The picture's description,** which a screen reader says, is the caption, and then `. It says: ` and the whole name. The caption that's seen never has the name.
- **Both have the name only while the window is finished,** since placed words have to stay a surprise until then. So a greeting that hasn't been pulled, or has been folded away or reloaded, is called just "The Noodle Window", as a window with no placed words is.

## Limits

- **Brush, Shape and Remove need a pointer,** and so does moving words sideways. Everything else works by keys.
- **A drawing is kept only in its address.** Closing the tab doesn't ask. Nor does opening another drawing's link in that tab, though Back returns to the first.
- **A link may end in any run of `. , ; : ! ? ) ]`,** which is ignored and taken out of the address. Other damage is refused, such as one of those inside the link, or a quotation mark after it.
- **A drawing has at most 4,000 points.** A stroke or a shape uses at most one for every 8 units that it's dragged, which allows at least 30 lines across the window. Words use 10 for each character, spaces too. When they run out, a stroke or an outline stops, and the caption says why.
- **A drag off the glass costs points too,** at up to one for every 8 units, unless it makes nothing. Beyond column or row -64, or 1,088, going further out or coming back is free, and only moving along that limit costs. A shape with an end out there uses up to 4 more for its closing line, and its outline stops in time to leave room for them. If the points run out on the frame or the wall, only the drag so far counts, so it may make nothing.
- **The longest pause is about 1.7 s.** Opening a link, starting or removing a mark, Undo and Redo each paint the whole drawing again. That takes 0.3 s with a heavy scribble. With links that were built to be slow, it took 1.7 s for strokes, 1.3 s for shapes and 0.6 s for words.
- **One placing has at most 60 characters,** from A to Z, digits, spaces, `.,!?'-&♥` and `ÀÁÂÃÄÇÈÉÊËÌÍÎÏÑÒÓÔÕÖÙÚÛÜ`. They're counted once small letters have become capitals, `‘` and `’` have become `'`, `–` and `—` have become `-`, `…` has become `...`, `<3` and `❤` have become `♥`, and spare spaces have gone. Any kind of space counts as one, an accent may be typed apart from its letter, and either heart may be in its emoji form or its text form. Double quotation marks are refused. A word is never broken, so it has to fit across the glass: about 21 letters at the fine size, 13 at the medium and 8 at the broad, which has room for four lines.
- **A browser may keep a finished window's title,** in its history or a bookmark, or send it with its own Share button. Copy link for a friend copies only the link.
- **The address can lag after a flurry of separate steps.** Past about 50 changes in ten seconds, Stet's router held each one back for about 0.6 s, to stay within browsers' limits.
- **Undo goes back 100 steps,** which last until a reload or another window. A step is making or removing a mark, a wipe or Plain glass. Redo's steps last as long, unless a new step ends them.
- **A window has plain hems, and a thick noodle's flecks overhang their places,** as the next section says. Without the hems, the turns would scramble a design's edges. Without the overhang, a thick noodle would show no confetti.

## How it works

A design is drawn on a plan of 1,024 by 768 grains, which is never shown. Each half is unwound into one noodle, and cut into *flecks*, which are short runs of one color. A frame lays each noodle out as a single line, and draws every fleck at its own place along that line. The plan's top 32 rows and bottom 32 are its *hems*, which are plain amber and make the turns from one strand to the next.

There's one liberty. In a thick noodle a fleck's true length is far less than a pixel, so it's drawn as a chip or a speck that overhangs its place, and large ones hide small ones. The overhang is gone by the ninth fold. From the sixth fold until the strands close up, no fleck is drawn narrower than a pixel. The clear casing, the glow and the floor's patches are lighting: the last two are blurred copies of that frame's flecks.

| In site/src | What it's for |
|-|-|
| folding, picture, noodle | Where each grain lies after each fold, and making noodles from a plan |
| glass, glazing, design, designs/, mark, stroke, shape, trail, recipe, link | Making a plan, painting on it and sharing it |
| letters, typeface, lettering, typesetting, words, draft | Turning what's typed into a mark |
| progress, show, bundle, pose, dough, camera | The motion |
| confetti, sheet, contour, pair | Drawing the flecks, as Wasm |
| scene, room, casing, light | The rest of the canvas |
| workshop, studio, tool, typing, hand, keys, focus, sharing | The page's state and input |
| app, stage, caption, controls, paintbox, help | Its views and words |

## The rules

Each rule says which part of it is proved, and which is only tested. Three gaps apply to them all:

- **The proofs cover the functions behind the page.** That the buttons, keys and tools use those functions rightly, and that the page shows their answers, is only tested.
- **The curves and the pixels are only tested.**
- **Proofs about a page are experimental in Stet.**

A *grain* is one cell of the plan, and a *unit* is the width of a finished strand. A *recipe* is a window's design together with its marks.

### The picture comes from the folding

- **Proved:** A noodle starts as one strand, and each fold moves its grains just as folding in half does, until the pair has 1,024 strands. After nine folds, every grain lies where the plan has its color. No two grains of a noodle share a spot, and no spot of the plan is left out. This is about the strand and the row that `spot_of` gives each grain, and not about where it's drawn.
- **Only tested:** After each fold, sampled grains of the drawn line hang where `spot_of` says, exactly at the rail and the sill, and within the strands' slack between them. A pull swings the lower half outward. In rows 32 to 735, the settled flecks match the plan pixel for pixel, before the glow is added. The hems don't match it, since they curl into the turns, but they stay out of those rows, and the designs leave them plain.

### Every fleck keeps its place

- **Proved:** A noodle's flecks are in order, and cover it with no gap or overlap. Other code can read them, but can't change them.
- **Only tested:** Each fleck is handed to the drawing once. Twelve marked flecks show only at their own places, on their own noodles, at 26 moments of the folding.

### Nothing is faded in

- **Proved:** Every color of glass is opaque. Each frame lays the flecks out once, for the moment that it's asked to show, and loads no other flecks. It makes its light afresh, after that and before it draws any glow or patches. That's the order of the steps, and not what each one draws.
- **Only tested:** Before lighting, each pixel is either clear or exactly a fleck's color. On the canvas, sampled edges between flecks have their full contrast at every half fold, and while the noodles are hoisted. Until just past the fourth fold, that's asked of only 16 edges in 40, since the casing's shine covers some. At ten moments, a row across the canvas shows no second picture over the strands or between them. At every half fold, two dots of paint make no difference to sampled glow and patches, except within the blur of their own flecks. That catches a faint, blurred copy of the finished window, until the flecks are nearly in place at the ninth fold.

### The noodles never break

- **Proved:** After any number of folds, neighboring grains are next to each other in a strand, or at the same end of the bundle, where the noodle turns. That says nothing about the middle of a pull.
- **Only tested:** No sampled grain jumps in 200 steps through each pull, or from one fold to the next, and the line isn't torn at 20 of those steps. That's for both noodles, at the least and the most reach, with up to the most sway. The casing follows the line, and once it thins the flecks join up to within two pixels. From the middle of the seventh pull, each noodle's pixels are all in one piece, for every design on five screens. Whatever button or key is pressed, the show and the dough move only a little in a frame. A drag, the slider and a link move the folds at once.

### Undoing a fold restores what was there

- **Proved:** Unfolding returns every grain to the spot that it had. The folding has a stop at each whole fold, and going on one stop and back one ends exactly where it began.
- **Only tested:** For each of the nine folds, 1,250 pixels from all over the canvas are exactly as they were, once the dough stops swinging.

### A drawing isn't replaced by itself

- **Proved:** While there's a drawing, the show doesn't send the noodles off for a new window unless it's asked to. It swaps them only once they're gathered and hoisted away. Playing and pausing neither start a swap nor call one off, and moving to a chosen fold or folding away does call one off. That nothing else clears or changes a drawing is only tested.
- **Only tested:** Wipe, a new window and removing the only mark all ask first, and no one press of any button loses a drawing that has just been opened. A broken link leaves a drawing alone. With no drawing, the show does go on. Playing or dragging when the caption says to never loses a drawing. The address has all of a drawing once the brush is up, and after any single press. During a stroke, it has all but the last 400 ms. While a key is held for Undo or Redo, it changes at most every 300 ms, and catches up within 400 ms of the last step. Those times don't count the pauses under Limits.

### Undo and then Redo gives the same window and link

- **Proved:** Undoing any step and then redoing it gives back the same recipe. That Undo goes back to the right one is only tested.
- **Only tested:** Through 300 random moves, by buttons and keys, the address, the caption and both buttons agree with a plain list of windows. The moves include wipes, new brushes, folding away and other links. Through 150 more with all four tools, the address's marks agree with plain lists. After three steps are undone and redone, 40 pixels of the canvas are as they were.

### Marks are what was asked for

- **Proved:** Adding a mark puts all of it on top of the others if there's room, and otherwise changes nothing. A shape has just the points that it's given, and any three or more can make one. Fewer make none. A drag's shape, with its closing line, never needs more points than the drag was given room for. Finding those points from the pointer's path, and whether it meets the glass, is only tested.
- **Proved of words:** Unless they're refused, they have every letter of their spelling, their rectangle is on the glass, and 10 points are free for each character. A refusal for length or for room gives the true numbers. Fitting words onto the glass moves them only if they'd stick out.
- **Only tested of words:** Their spelling has all that was typed, or else they're refused. They go where they were put, in the chosen color and size, and use just 10 points a character. Their rectangle is measured rightly.
- **Only tested of drags:** Wherever they begin and end, 48 drags with Shape fill just what they wound round, and 32 with Brush paint just where they went, or else they miss the glass and make nothing. That's to within 9 units. Another 180 outlines reach up to a million units out, and some run out of points on the way.
- **Only tested:** Twelve tangled shapes are glass just where they wind round, and have lead all along them. An outline is closed by lifting, an interruption, Escape, another tool, folding away or a reload. No two letters look the same, and each stays inside its rectangle at every size. Refused words block all four ways to place them. A held Enter places words, and does no more, after a click or a tap on each kind of button. A keyboard's own punctuation is spelled as the plain kind is.

### Removing a mark is as if it had never been made

- **Proved:** Remove takes the topmost mark that covers the point out of the recipe, frees its points, and changes nothing else. If no mark covers it, nothing changes. What a mark covers is only tested.
- **Only tested:** A stroke or a shape covers just the sampled grains that it paints, and words cover their rectangle. After a reload and a removal, the address and 40 pixels are those of never having made the mark.

### Placed words stay a surprise

- **Proved:** Unless the window is finished, the tab's title and the picture's description are the same for every drawing.
- **Only tested:** Placed words are in none of the page's text or labels before a pull, partway through the folding, or from the first frame of folding away. A link has each letter's position in the alphabet, in base64. That hides them from a glance, but isn't encryption.

### A name has only this drawing's placed words

- **Proved:** The list that a name is written from has each of the drawing's placings once, and no others, in the order given under "A greeting's name". A drawing has a name just when it has placed words. On a finished window, the title and the description are worded as that section says, and with no name they add nothing.
- **Only tested:** The name spells out all of that list, in its order. The page names the drawing that's on show, without the words in the field, after placing, Remove, Wipe, Undo, Redo, another link, Back and a new window.

### A friend gets the same window

- **Proved of links:** Every recipe of up to 4,000 points comes back from its link's code, so long as its words are on the glass and have no spare spaces. A link can't bring any other kind. Closing punctuation after a good code makes no difference to it.
- **Proved of painting:** Adding a mark or extending a stroke never takes a drawing past 4,000 points, and the brush loses none that are there. Once a stroke has touched the glass, and while there's room, the brush adds each point that it's given, unless that's within 8 units of its stroke's last. Keeping the points from before it touched is only tested. The picture that's remembered under the latest mark is never stale.
- **In a type, and checked at run time where it isn't proved:** Every stroke has a point, so a drawing can't have more than 4,000 strokes either.
- **Only tested:** Links that were sent earlier still give the same windows. Paint lies where the pointer went, to within 9 units, even if it leaves the glass and comes back. A circle that's drawn while the page is busy keeps all its points. Painting the latest mark over the remembered picture gives the same picture as painting them all. A link is refused if it's cut short, or has a stroke with no points or a shape with fewer than three. The page and its address are the same with closing punctuation as without, and no other printable ASCII character is let off. Hashes in link.tests pin each design's picture for two or three seeds, the marks of every brush, a shape, and every letter at each size. The letters are the page's own, and use no font. To change how any of those looks, add a new design or a new version of the link, and leave those hashes alone. A copied link pulls into the same window in another browser profile.

### The rest

Making a noodle from a plan is proved to end without a panic, unless the stack runs out. The other claims about functions are for calls that return. Indexes, sums and ranges that the compiler can't prove are checked at run time.

Page tests also cover the controls, the captions, interrupted drags and strokes, reloading and a phone's screen. At 390 by 780 and 568 by 320, they check that the glass, the caption and the controls all show without overlapping, with any tool. Scripts check that the window comes back after the browser loses its canvas, that the slowest links open, that an overlong drag from the wall stops at 4,000 points, that 400 placings are named, and that the paintbox can be read with forced colors, light or dark, as Chromium emulates them. The looks of the designs and the letters were judged by eye. Speed was measured only with no GPU, where the busiest folds ran at about 20 frames a second.

## Stet's parts

The page uses the starter's look, icons, dialog, toasts, tooltips, shortcuts and extra/undo. The sliders are the browser's own. It leaves out extra/zoomable and extra/gestures, since a drag here folds or paints with one pointer, and nothing is panned or zoomed.
