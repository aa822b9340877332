# The Noodle Window

Two speckled noodles of glass are stretched and folded nine times, until their 1,024 strands line up into a stained glass window of lanterns, fish or fireworks. Then they gather back into two, and a new pair comes down.

- **Watch** at your own pace, or pick the next window.
- **Drag** right on the picture to fold, and left to unfold. The slider and the arrow keys do that too.
- **Paint** on the window or on plain glass, and then **Fold it away**. The show waits for you from then on, and asks before it replaces a drawing.
- **Copy link for a friend,** who gets two noodles to pull. The drawing is in the link itself, and isn't stored anywhere else. It can have 4,000 points, which makes a link of about 16,000 characters, or more with many short strokes.

It's written in Stet, whose pages are experimental, and has been tried only in Chromium. These need Node 22.15 or later, and the tests need Chromium.

    stet run --watch    # serves the page
    stet test           # runs the tests
    stet prove          # proves the claims
    stet release        # writes the site to site/dist

## How it works

A design is drawn on a plan of 1,024 by 768 grains, which is never shown. Each half is unwound into one noodle, and cut into *flecks*, which are short runs of one color. A frame lays each noodle out as a single line, and draws every fleck at its own place along that line.

There's one liberty. In a thick noodle a fleck's true length is far less than a pixel, so it's drawn as a chip or a speck that overhangs its place, and large ones hide small ones. The overhang is gone by the ninth fold. The clear casing, the glow and the floor's patches are lighting: the last two are blurred copies of that frame's flecks.

| In site/src | What it's for |
|-|-|
| folding, picture, noodle | Where each grain lies after each fold, and making noodles from a plan |
| glass, glazing, design, designs/, stroke, recipe, link | Making a plan, painting on it and sharing it |
| progress, show, bundle, pose, dough, camera | The motion |
| confetti, sheet, outline, pair | Drawing the flecks, as Wasm |
| scene, room, casing, light | The rest of the canvas |
| workshop, studio, hand, keys, sharing | The page's state and input |
| app, stage, caption, controls, paintbox, help | Its views and words |

## The rules

The proofs are about grains and flecks. The curves and the pixels are only tested.

| Rule | Proved | Only tested |
|-|-|-|
| The picture comes from the folding. | A noodle starts as one strand, and each step moves its grains just as folding in half does, until the pair has 1,024 strands. Nine folds take every grain of every fleck to a spot where the plan has its color. No two grains of a noodle share a spot. | The settled flecks match the plan, pixel for pixel, before the glow is added. |
| Every fleck keeps its place. | A noodle's flecks are in order, and cover it with no gap or overlap. Their type is read-only. | Each fleck is handed to the drawing once, and a sample fleck is drawn at its place throughout. |
| Nothing is faded in. | | Before lighting, each pixel is either clear or exactly a fleck's color. |
| The noodles never break. | After any number of folds, neighboring grains are next to each other in a strand, or at the same end of the bundle, where the noodle turns. | The drawn turns join up, and nothing jumps from one fold to the next. |
| Undoing a fold restores what was there. | Unfolding returns every grain to the spot that it had. | Sampled pixels of the canvas are exactly as they were, once the dough stops swinging. |
| A drawing isn't replaced by itself. | The show swaps noodles only when they're gathered and hoisted away. Given no next design, it doesn't send them off unasked. | The page gives it no next design while there's a drawing, and otherwise the show does go on. |
| A friend gets the same window. | Neither the brush nor a link can put more than 4,000 points in a drawing. | A link gives back its drawing, and one that's cut short is refused. |

Page tests also cover the controls, the captions, interrupted drags and strokes, reloading and a phone's screen. The designs' looks were judged by eye. Speed was measured only with no GPU, where the busiest folds ran at about 20 frames a second.

## Stet's parts

The page uses the starter's look, icons, dialog, toasts, tooltips, shortcuts and extra/undo. The sliders are the browser's own. It leaves out extra/zoomable and extra/gestures, since a drag here folds or paints with one pointer, and nothing is panned or zoomed.
