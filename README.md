# The Noodle Window

This page is for watching a stained glass window being pulled like noodles, and for sending a greeting that's hidden in one. Two speckled noodles of glass are stretched and folded nine times, until their 1,024 strands line up into a window of lanterns, fish or fireworks. You can paint on that window, fold it back into two noodles, and send those to a friend to pull.

## Run it

The page is written in Stet, and needs Node 22.15 or later. From this folder, run:

    stet run

Then open this link, which has a greeting in it:

<http://127.0.0.1:8080/#AQIAAAkAAv4NASQCSAMaDzb-BAIkARwOCAEQEBkAAgkSFAgEARk>

You'll see two noodles. Press **Play**, and in about 25 seconds they pull into fireworks over a pagoda, with HAPPY BIRTHDAY in gold and ZOË in pearl below it. You can also fold by hand, by dragging right on the picture, and unfold by dragging left. The slider and the arrow keys do the same.

With nothing after its `#`, the page shows one window after another. You can set its pace, or pick the next window.

## Make a greeting and send it

1. Open <http://127.0.0.1:8080/>, press **Paint**, and wait for the strands to line up.
2. Press **Words**, type `hello <3`, and press Enter. HELLO ♥ is now in the middle of the window, in gold.
3. Press **Fold it away**, and the window gathers into two noodles.
4. Press **Copy link for a friend**, and paste the link into a message. Whoever opens it gets those two noodles.

The drawing is in the link itself, and isn't stored anywhere else. But the link begins with the page's address, so for a friend to open it, the page has to be on the web. `stet release` writes it to site/dist, which any host of static files can serve.

## What's proved, in short

It's proved that the rule for folding takes every bit of a noodle to where the window has its color, that it keeps the noodle in one piece, and that unfolding puts everything back. It's also proved that a drawing comes back unchanged from its link, that Redo gives back what Undo took, and that the show doesn't move on from a drawing by itself.

Those proofs cover the functions behind the page. That the buttons, keys and tools use those functions rightly, and that the page shows their answers, is only tested. So are the noodles' curves and all the pixels. Stet's pages, and proofs about them, are experimental, and this one has been tried only in Chromium. [How each rule is checked](#how-each-rule-is-checked) has the details.

    stet prove             # proves the claims
    stet test --scripts    # runs the tests, which need Chromium and Python 3.10

## Terms

- A *unit* is the width of one strand of the finished window. Columns and rows are counted in units, from the top left.
- A *plan* is the picture that two noodles are made from. It has 1,024 columns and 768 rows, and each of its cells is a *grain*.
- The plan's top 32 rows and bottom 32 are its *hems*. The rest is *the glass*, which has a frame round it, and then the wall.
- A *fleck* is a short run of grains of one color along a noodle.
- A *mark* is a stroke, a shape or one placing of words. A *drawing* is made of marks, which lie in the order that they were made.
- A *point* is one position that a stroke or a shape passes through. A drawing's size is counted in points.
- A *recipe* is a window's design together with its drawing.

## The paintbox

The paintbox always opens with Brush. Nothing is painted before the strands have settled, so a drag that's pressed earlier counts from its first move after that.

- **Brush** paints a stroke. Once its path touches the glass, even between two positions of the pointer, the stroke is the whole drag, from its press. A path that never touches the glass makes nothing.
- **Shape** shows an outline as it's dragged, and closes it with a straight line however the drag ends. The outline is the whole drag too, and the closing line joins its two ends, however far off they are. All that it winds round becomes glass, and lead follows the whole outline. A loop that's wound back the other way leaves a hole. Fewer than three points make nothing, and nor does an outline that neither touches the glass nor winds round it.
- **Words** shows what's typed as leaded capitals.
- **Remove** takes off the topmost mark under a press on the glass, with its mirror image, and leaves the window and the link as if it had never been made. A stroke or a shape is hit on its glass or its lead, and words anywhere in the rectangle round them.
- **Undo** goes back 100 steps, which last until a reload or another window. A step is making or removing a mark, a wipe or Plain glass. Redo's steps last as long, unless a new step ends them. A drag that makes nothing is no step, and leaves Redo alone.

Once there's a drawing, the show waits for you. Wipe, a new window and removing the only mark all ask before they take it away.

Brush, Shape and Remove need a pointer, and so does moving words sideways. Everything else works by keys. In a high contrast theme, the colors show as themselves, and the sizes as dots. The picked color is then square, with a ring round it.

### Words

Letters are 48, 80 or 128 units tall, in centered lines that wrap at spaces. They're never mirrored, and always lie wholly on the glass. Letters in the color Lead are edged with pearl, so that they can be read.

- **Moving them.** Each placing starts in the middle. A press or a drag moves it once the pointer is on the glass, even before anything is typed, and Up and Down in the field move it 16 units.
- **Placing them.** Enter, Place words, another tool or Fold it away places the words. If they can't be placed, the caption says why, and those four do nothing.
- **Who gets Enter.** While the field has anything in it, Enter is for the words, whatever was last clicked or tapped, and holding it does nothing more. But an open dialog takes Enter, and so does a button that was reached by keys. A press on the glass doesn't move the focus, so such a button keeps Enter after one.
- **Dropping them.** Escape, a reload or another drawing's link drops unplaced words. Undo, Redo and Wipe leave them alone. Ctrl+Z in the field affects only its text, unless it's empty, and then it undoes a step of the drawing.
- **What can be typed.** One placing has at most 60 characters, from A to Z, digits, spaces, `.,!?'-&♥` and `ÀÁÂÃÄÇÈÉÊËÌÍÎÏÑÒÓÔÕÖÙÚÛÜ`. They're counted once small letters have become capitals, `‘` and `’` have become `'`, `–` and `—` have become `-`, `…` has become `...`, `<3` and `❤` have become `♥`, and spare spaces have gone. Any kind of space counts as one, an accent may be typed apart from its letter, and either heart may be in its emoji form or its text form. Double quotation marks are refused.
- **What fits.** A word is never broken, so it has to fit across the glass: about 21 letters at the fine size, 13 at the medium and 8 at the broad, which has room for four lines.

### A greeting's name

A drawing with placed words has a *name*, which is each placing's words as the glass spells them, with ` / ` between placings. The placing with the highest center comes first. In a tie it's the one whose center is leftmost, and then the earliest. Words count even if later paint covers them, and words that are still in the field don't.

- **The tab's title** is the name, and then ` - The Noodle Window`. There, a name of more than 60 characters is cut to its first 59 and `…`. With no name, the title is just "The Noodle Window".
- **The picture's description,** which a screen reader says, is the caption, and then `. It says: ` and the whole name. The caption that's seen never has the name.
- **Placed words stay a surprise,** so both have the name only while the window is finished. A greeting that hasn't been pulled, or has been folded away or reloaded, shows none. But a browser may keep a finished window's title, in its history or a bookmark, or send it with its own Share button. Copy link for a friend copies only the link, which hides the words from a glance, but isn't encrypted.

## Limits

- **A drawing has at most 4,000 points,** which makes a link of about 16,000 characters, or more with many small marks. A stroke or a shape uses at most one for every 8 units that it's dragged, which allows at least 30 lines across the window. Words use 10 for each character, spaces too. When they run out, a stroke or an outline stops, and the caption says why.
- **A drag off the glass costs points too,** unless it makes nothing. Beyond column or row -64, or 1,088, going further out or coming back is free, and only moving along that limit costs. A shape with an end out there uses up to 4 more for its closing line, and its outline stops in time to leave room for them. If the points run out on the frame or the wall, only the drag so far counts, so it may make nothing.
- **Closing the tab doesn't ask,** although the drawing goes with its address. Nor does opening another drawing's link in that tab, though Back returns to the first.
- **A link may end in any run of `. , ; : ! ? ) ]`,** which is ignored and taken out of the address. Other damage is refused, such as one of those inside the link, or a quotation mark after it.
- **The longest pause is about 1.7 s.** Opening a link, starting or removing a mark, Undo and Redo each paint the whole drawing again. That takes 0.3 s with a heavy scribble. With links that were built to be slow, it took 1.7 s for strokes, 1.3 s for shapes and 0.6 s for words.
- **A long drag keeps up.** Following a move of the pointer is about as much work late in a drag as early in it. But each frame still paints the whole of the mark that's being made.
- **The address can lag.** It has all of a drawing once the pointer is up, and after any single press. During a stroke, it has all but the last 400 ms. While a key is held for Undo or Redo, it changes at most every 300 ms, and catches up within 400 ms of the last step. Those times don't count the pauses above. Past about 50 changes in ten seconds, Stet's router held each one back for about 0.6 s, to stay within browsers' limits.

## How it works

A design is drawn on a plan, which is never shown. Each half is unwound into one noodle, and cut into flecks. A frame lays each noodle out as a single line, and draws every fleck at its own place along that line. The hems make the turns from one strand to the next. They're plain amber, since the turns would scramble a design's edges.

There's one liberty. In a thick noodle a fleck's true length is far less than a pixel, and there would be no confetti to see. So it's drawn as a chip or a speck that overhangs its place, and large ones hide small ones. The overhang is gone by the ninth fold. From the sixth fold until the strands close up, no fleck is drawn narrower than a pixel. The clear casing, the glow and the floor's patches are lighting: the last two are blurred copies of that frame's flecks.

| In site/src | What it's for |
|-|-|
| folding, picture, noodle | Where each grain lies after each fold, and making noodles from a plan |
| geometry, edges, glass, glazing, design, designs/ | Where the glass is, its colors, and drawing a design on a plan |
| dab, breadth, brush, stroke, shape, mark, recipe | Marks, and the recipe that holds them |
| trail, outline | Turning a drag into a stroke or a shape |
| letters, typeface, lettering, typesetting, words, draft | Turning what's typed into a mark |
| link, name | A recipe's link, and a greeting's name |
| progress, show, bundle, pose, dough, camera | The motion |
| confetti, sheet, contour, pair | Drawing the flecks, as Wasm |
| scene, room, casing, light | The rest of the canvas |
| workshop, sharing | The state of the show, and of the address |
| studio, tool, palette, dragging, typing, placing, history, preview | The state of the paintbox |
| hand, keys, focus | What the pointer does, and who gets each key |
| app, stage, caption, controls, paintbox, help, question | The page's views and wording |

A file's tests are beside it. remove.tests has those of Remove, and helpers.tests has what the tests share. The scripts in test/ drive a built page, through chromium.py and link.py.

The page uses the starter's look, icons, dialog, toasts, tooltips, shortcuts and extra/undo. The sliders are the browser's own. It leaves out extra/zoomable and extra/gestures, since a drag here folds or paints with one pointer, and nothing is panned or zoomed.

## How each rule is checked

A test tries only samples: of grains, pixels, moments, drags or moves. No rule above is proved unless this section says so.

### The picture comes from the folding

- **Proved:** A noodle starts as one strand, and each fold moves its grains just as folding in half does, until the pair has 1,024 strands. After nine folds, every grain lies where the plan has its color. No two grains of a noodle share a spot, and no spot of the plan is left out. This is about the strand and the row that `spot_of` gives each grain, and not about where it's drawn.
- **Only tested:** After each fold, the drawn grains hang where `spot_of` says, exactly at the glass's top and bottom, and within the strands' slack between them. A pull swings the lower half outward. On the glass, the settled flecks match the plan pixel for pixel, before the glow is added. The hems don't match it, since they curl into the turns, but they stay off the glass, and the designs leave them plain.

### Every fleck keeps its place

- **Proved:** A noodle's flecks are in order, and cover it with no gap or overlap. Other code can read them, but can't change them.
- **Only tested:** Each fleck is drawn once, and shows only at its own place, on its own noodle.

### Nothing is faded in

- **Proved:** Every color of glass is opaque. Each frame lays the flecks out once, for the moment that it's asked to show, and loads no other flecks. It makes its light afresh, after that and before it draws any glow or patches. That's the order of the steps, and not what each one draws.
- **Only tested:** Before lighting, each pixel is either clear or exactly a fleck's color. On the canvas, edges between flecks have their full contrast through the folding, and while the noodles are hoisted. Until just past the fourth fold, that's asked of fewer than half of them, since the casing's shine covers some. No second picture shows over the strands or between them. Paint changes the glow and the patches only near its own flecks. That would catch a faint, blurred copy of the finished window, until the flecks are nearly in place at the ninth fold.

### The noodles never break

- **Proved:** After any number of folds, neighboring grains are next to each other in a strand, or at the same end of the bundle, where the noodle turns. That says nothing about the middle of a pull.
- **Only tested:** No grain jumps during a pull, or from one fold to the next, and the line isn't torn, however far it reaches and sways. The casing follows the line, and once it thins the flecks join up to within two pixels. From the middle of the seventh pull, each noodle's pixels are all in one piece. Whatever button or key is pressed, the show and the dough move only a little in a frame. A drag, the slider and a link move the folds at once.

### Undoing a fold restores what was there

- **Proved:** Unfolding returns every grain to the spot that it had. The folding has a stop at each whole fold, and going on one stop and back one ends exactly where it began.
- **Only tested:** For each fold, the canvas is exactly as it was, once the dough stops swinging.

### A drawing isn't replaced by itself

- **Proved:** While there's a drawing, the show doesn't send the noodles off for a new window unless it's asked to. It swaps them only once they're gathered and hoisted away. Playing and pausing neither start a swap nor call one off, and moving to a chosen fold or folding away does call one off.
- **Only tested:** Nothing else clears or changes a drawing. No one press of any button loses one that has just been opened. Nor does a broken link, or playing or dragging when the caption says to. With no drawing, the show does go on.

### Undo and then Redo gives the same window and link

- **Proved:** Undoing any step and then redoing it gives back the same recipe.
- **Only tested:** Undo goes back to the right recipe, and the canvas, the address, the caption and both buttons follow.

### Marks are what was asked for

- **Proved:** Adding a mark puts all of it on top of the others if there's room, and otherwise changes nothing. Neither that nor lengthening a stroke takes a drawing past its limit, or loses any paint. While there's room, a drag keeps each point that it's given, unless that's within 8 units of its last, and a stroke takes all that its drag hands on. A shape has just the points that it's given, and any three or more can make one. Fewer make none. With its closing line, it never needs more points than its drag had room for.
- **Proved of words:** Unless they're refused, they have every letter of their spelling, their rectangle is on the glass, and there are points free for each character. A refusal for length or for room gives the true numbers. Fitting words onto the glass moves them only if they'd stick out.
- **In a type, and checked at run time where it isn't proved:** Every stroke has a point, so the limit on points limits strokes too.
- **Only tested of drags:** The right points are found from the pointer's path, even while the page is busy, and so is whether it meets the glass. Wherever a drag begins and ends, a stroke lies where it went and a shape fills what it wound round, to within 9 units.
- **Only tested of words:** Their spelling has all that was typed, or else they're refused. They go where they were put, in the chosen color and size, and use no more points than they should. Their rectangle is measured rightly. No two letters look the same, and each stays inside its rectangle at every size.

### Removing a mark is as if it had never been made

- **Proved:** Remove takes the topmost mark that covers the press out of the recipe, frees its points, and changes nothing else. If no mark covers it, nothing changes.
- **Only tested:** A stroke or a shape covers just the grains that it paints, and words cover their rectangle. After a reload and a removal, the address and the canvas are those of never having made the mark.

### A name has only this drawing's placed words

- **Proved:** The list that a name is written from has each of the drawing's placings once, and no others, in the right order. A drawing has a name just when it has placed words. On a finished window, the title and the description are worded as "A greeting's name" says. On any other, they're the same for every drawing.
- **Only tested:** The name spells out all of that list, in its order. The page names the drawing that's on show. On an unfinished window, none of the page's other text or labels has the placed words.

### A friend gets the same window

- **Proved:** Every recipe that's within the limit on points comes back from its link's code, so long as its words are on the glass and have no spare spaces. A link can't bring any other kind. Closing punctuation after a good code makes no difference to it. The picture that's remembered under the latest mark is never stale.
- **Only tested:** A copied link pulls into the same window in another browser profile. Painting the latest mark over the remembered picture gives the same picture as painting them all. A link is refused if it's cut short, or has a stroke with no points or a shape with fewer than three. The page itself ignores closing punctuation, and no other character.
- **Only tested of old links:** They still give the same windows. Hashes in link.tests pin each design's picture for a few seeds, the marks of every brush, a shape, and every letter at each size. The letters are the page's own, and use no font. To change how any of those looks, add a new design or a new version of the link, and leave those hashes alone.

### The rest

Making a noodle from a plan is proved to end without a panic, unless the stack runs out. The other claims about functions are for calls that return. Indexes, sums and ranges that the compiler can't prove are checked at run time.

On screens of 390 by 780 and 568 by 320, tests check that the glass, the caption and the controls all show without overlapping, with any tool. Scripts check the largest drawings and drags, that the window comes back after the browser loses its canvas, and forced colors, as Chromium emulates them. One checks that a move's work doesn't grow with its drag, by counting the blocks of JavaScript that run. That leaves out the frames, writing the address, closing an outline, and what the browser does itself, such as copying an array. The looks of the designs and the letters were judged by eye. Speed was measured only with no GPU, where the busiest folds ran at about 20 frames a second.
