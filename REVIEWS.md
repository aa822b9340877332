# Reviews

## 2027-01-08, at e0dcd05

**No bug was found.**

I read the code, and drove the built page in Chromium with real mouse, touch and key events. I tried:

- **Names:** the ticket's greetings, and three runs of random input, of over five minutes each. After every step, the title and the description matched a name worked out from the address.
- **Odd text:** 33 kinds, such as each heart, loose accents, hidden characters, markup and 100,000 letters, and a dead key.
- **Links:** damaged and percent-encoded ones, one with a query, and one copied to the clipboard and opened again.
- **Two things at once:** Back or another link during a question, a stroke or a flurry of dots, and two fingers on the glass.
- **Doing it twice, and getting it back:** double clicks on Paint, and Undo and Redo after Wipe, Remove and typing.
- **The largest input:** full drawings of strokes, dots and words, of which the slowest opened in 1.5 s. Screens from 100 by 100 to 3840 by 2160 worked, and the Wasm's memory leveled off at 79 MB over 800 moves of the brush. Nothing panicked with 5,042 seeds of each festival design, or at 2,001 moments of the folding.

I didn't try another browser, a real phone or a screen reader.

### For the owner to decide

1. **Should Enter place the words after a color or a size is picked?** Pick Words, type `hello`, click Ruby, press the glass and press Enter. The words look placed but aren't, so they're not in the title or the address, and a reload loses them. Enter presses the last button again, so if that was Undo, another stroke goes. The help says "Press the glass to move them … and then press Enter to place them", and README.md says just "Enter". I haven't called it a bug, since the ticket for Words said "Enter in the field" in its case 3.
2. **Should a greeting that isn't pulled have a name?** Three unpulled greetings are still all called "The Noodle Window", which is what the ticket complained of. Naming them would spoil the surprise.
3. **May a finished greeting's words stay in the browser's history?** Pull `HAPPY BIRTHDAY / ZOË`, and open another link in that tab. The list under Back has the words, where someone who shares the browser could read them.
4. **Should the text forms of the hearts be allowed?** `❤` or `♥` followed by U+FE0E is refused, with "“♥︎” can't be made in glass", which looks just like the heart that's allowed. So are the `‘` of `‘tis`, and `…` and `–`, which a keyboard's smart punctuation can make.
5. **Should Fold it away ask when the whole drawing has been undone?** Paint a stroke, and press Undo and Fold it away. Nothing asks, the next window comes, and Redo is off.

The address's lag, which the owner has accepted, can lose marks: a reload straight after 110 quick dots lost the last 7.
