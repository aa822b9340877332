# Reviews

## 2027-01-08, at e0dcd05

**No bug was found.**

I read the code, and drove the built page in Chromium with real mouse, touch and key events. I tried:

- **Names:** the ticket's greetings, and three runs of random input, of over five minutes each. After every step, the title and the description matched a name worked out from the address.
- **Odd text:** 33 kinds, such as each heart, loose accents, hidden characters, markup and 100,000 letters, and a dead key.
- **Links:** damaged and percent-encoded ones, one with a query, and one copied to the clipboard and opened again.
- **Two things at once:** Back or another link during a question, a stroke or a flurry of dots, and two fingers on the glass.
- **Doing it twice, and getting it back:** double clicks on Paint, and Undo and Redo after Wipe, Remove and typing.
- **The largest input:** full drawings of strokes, dots and words, of which the slowest opened in 1.5 s. Screens from 100 by 100 to 3840 by 2160 worked, and the Wasm's memory leveled off at 79 MB over 800 moves of the brush. Nothing panicked with 5,042 seeds of each festival design, or at 2,001 moments of the folding.

I didn't try another browser, a real phone or a screen reader.

### For the owner to decide

1. **Should Enter place the words after a color or a size is picked?** Pick Words, type `hello`, click Ruby, press the glass and press Enter. The words look placed but aren't, so they're not in the title or the address, and a reload loses them. Enter presses the last button again, so if that was Undo, another stroke goes. The help says "Press the glass to move them … and then press Enter to place them", and README.md says just "Enter". I haven't called it a bug, since the ticket for Words said "Enter in the field" in its case 3.
2. **Should a greeting that isn't pulled have a name?** Three unpulled greetings are still all called "The Noodle Window", which is what the ticket complained of. Naming them would spoil the surprise.
3. **May a finished greeting's words stay in the browser's history?** Pull `HAPPY BIRTHDAY / ZOË`, and open another link in that tab. The list under Back has the words, where someone who shares the browser could read them.
4. **Should the text forms of the hearts be allowed?** `❤` or `♥` followed by U+FE0E is refused, with "“♥︎” can't be made in glass", which looks just like the heart that's allowed. So are the `‘` of `‘tis`, and `…` and `–`, which a keyboard's smart punctuation can make.
5. **Should Fold it away ask when the whole drawing has been undone?** Paint a stroke, and press Undo and Fold it away. Nothing asks, the next window comes, and Redo is off.

The address's lag, which the owner has accepted, can lose marks: a reload straight after 110 quick dots lost the last 7.

## 2027-01-08, at 531373b

**Two bugs were found, both in drags that begin on the window's frame.** A point is (column, row) of the picture, whose glass has columns 0 to 1,023 and rows 32 to 735. Each case starts by opening `/#AQEAAAIAAQYCAAACDWFEHQFE`, and pressing Paint, Plain glass and Ruby. I saw each with a mouse at 1000 by 640, and with touch at 390 by 780.

### Bugs

1. **A shape that's begun on the frame fills only part of its outline, or none of it.**
   - **Input:** Pick Shape. Drag slowly round the top left corner's rectangle, through (300, 20), (-20, 20), (-20, 400) and (300, 400), and back to (300, 20).
   - **Right answer:** A ruby rectangle. README.md says of an outline that "All that it winds round becomes glass", and gives no limit on where it may begin. The same rectangle does fill when it's begun at (300, 400), and also at (-20, 20), which is on the frame too.
   - **What it did:** It made a triangle, with lead on a diagonal from (0, 400) to (300, 20) that was never drawn. (100, 120) stayed blue. Nothing said why.
   - **Also:** A strip of ground, through (-20, 500), (-20, 750), (1044, 750) and (1044, 500), and back to (-20, 500), fills nothing, though it's added as a mark. (512, 620) stayed blue. A loop round the whole glass, through (-20, 20), (1044, 20), (1044, 750) and (-20, 750), makes no mark at all.
2. **A quick stroke that's begun on the frame leaves a gap at the edge of the glass.** This is the lesser one.
   - **Input:** With the medium brush, press at (-20, 600), and move to (70, 600) and then (500, 600), with one pointer event for each. On that phone, the first move is 31 pixels.
   - **Right answer:** Ruby from the glass's left edge. README.md says that "Paint lies where the pointer went, to within 9 units", and the same three points in the other order do paint right to the edge.
   - **What it did:** The stroke began at (70, 600), with a round end, and (40, 600) stayed blue. The gap grows with the speed, and a slow stroke has none.

### What else I tried

I drove the released site in Chromium, served from a subfolder, and looked where the last review didn't. All of these worked:

- **The folding:** the whole canvas was exactly restored on undoing each of the nine folds of a greeting. Eight minutes at the top pace showed 29 windows in their order, with no error, and the JavaScript heap stayed near 4 MB. A drawing of 2,000 thin stripes pulled in the usual 25 s.
- **Leaving and coming back:** another page and then Back, with unplaced words; a frozen tab; Back to an entry with no drawing, a wipe there and Forward; and Paint during a melt.
- **Keys:** Ctrl+Z and Escape under the help and Wipe's question, Escape over a tooltip and in an input method, Undo and Redo on a Russian layout and with Caps Lock, and holding Enter on Wipe.
- **Pointers:** a pen, two mouse buttons at once, turning a phone during a stroke, and a double click or tap just where "Remove it" appears.
- **Screens:** pixel ratios from 0.5 to 3, large text, and the longest captions on nine screens from 320 by 568 to 768 by 1024. At 390 by 420 and 500 by 320, some controls are off the screen, and the page scrolls.
- **Words:** pasted lines, accents against the edges of the glass, and the name in Chromium's accessibility tree.

I didn't try another browser, a real phone or a screen reader.

### For the owner to decide

The last review's five questions are still open. I add two:

6. **Should the paintbox work in a high contrast theme?** With Chromium emulating forced colors, as Windows' contrast themes use, the 13 colors that aren't picked are identical empty circles, and the two other sizes are empty squares. Only their tooltips and labels tell them apart, although the glass keeps its colors.
7. **Should holding Escape stop once it has dropped the words?** Type `abc` and hold Escape. Its first repeat closes the paintbox too. Nothing that was placed is lost.
