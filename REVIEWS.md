# Reviews

Bugs 1 to 5 have since been mended. Bug 6 and the points for the owner stand.

## 2027-01-09, at c2ef3b9

I drove the built page in headless Chromium with its own mouse, key and touch input, mostly in real time. No real phone or trackpad was used.

These were right: holds by the arrow and the mouse, alone, together and from the stare; drumming on the arrow (no picture lasted under 500 ms); the peace after each hold; matches that changed during a hold; a gray landscape's buttons in 135 windows; the verdicts of 40 random notebooks, against a model of my own; a check; Remove with Enter held, and Undo; a notebook cut short; and storage that's full or denied.

### Bugs, worst first

1. **After a drag that ended in another tab, a mouse with no button down moves the swatch, and the wrong ghost is stored.**
   - Input: at 1280 by 800, press "Find my ghost colors". At "Match the ghost", press the mouse on the dot and drag 80 pixels left, so that the swatch is #8db8af. With the button still down, press Space and go to another tab. Let go there, so that this tab gets no release. Come back, move the mouse to "Keep this match" and click.
   - Right: Coral is stored with the ghost #8db8af. README.md says that nothing spoils a marked match, and that only a key, a drag or a press on the disc moves the swatch.
   - Seen: the swatch follows the mouse on its way to the button, and #7db0f9 is stored, with no warning. The disc does it too: a press on it that gave #8db8af, a green, was stored as #e58ebd, a pink.
   - Likewise, with no other tab: drag, add the middle button, and let go of the main one. The swatch goes on following the mouse.

2. **While a finger is on the picture, a tap on a button does nothing. So on a touch screen Stop never works during a hold, and a fade's mark can be missed.**
   - Input: at 390 by 800 with touch, watch a landscape turn gray. Hold the picture with one finger, and tap Stop with another.
   - Right: the studio. The ticket says "While it's painted … Stop and Escape work", and a finger is a phone's only way to hold it.
   - Seen: three taps in a row did nothing, and it stayed painted. The same tap worked once the first finger was lifted. A thumb that's resting from the stare blocks "Watch again" too.
   - In a trial: drag the swatch with one finger, leave it there, and tap "It has faded" with another at about 4 seconds. The page should say that it lasted about 4 seconds. It stayed on "Match the ghost" with its clock running, and a tap after lifting the finger gave "It lasted 8.1 s".

3. **Pinching to zoom doesn't pause a stare or a ghost, and the spoiled match is stored.**
   - Input: at 1280 by 800, about 9 seconds into a shape's stare, pinch to 150% on a trackpad (DevTools' `Input.synthesizePinchGesture`, from a mouse, on the picture). Then match, mark and keep.
   - Right: "Paused", since the picture changed size, and nothing stored. README.md says that a change of over 5% pauses, and that "zooming counts if it changes what you see".
   - Seen: the picture grew by half, the trial went on, and its match was stored. It's the same during an unmarked ghost. At 390 by 800 with touch, spreading two fingers on the words under the picture doubled the shape and pushed part of it off the screen, and the stare still led on to its ghost.

4. **After a double click on "It has faded", Space can throw the match away.**
   - Input: at 600 by 800 or 1280 by 500, set the swatch and double-click "It has faded", nine tenths of the way across it. Wait 2 seconds at "It lasted 4.0 s", and press Space.
   - Right: the match is kept, as it is at 1280 by 800, or after a double click in the button's middle. README.md says that Space keeps the match, and the second click was meant for the screen before.
   - Seen: Space acts as Redo. "Rest your eyes" comes, just as it does after a kept match, and nothing is stored.

### For the owner to decide

README.md names or allows each of these, and I tried each.

- **Some slips are believed, with no word on them.** With Coral, Green and Gold, the larches' paint is #7eadff. Adding the ticket's slip on Blue as a fourth match makes it #d388ff. In the round of six, making that slip twice marks both Confirmed, and the paint goes from #8ea9ff to #bd96fe.
- **A short hold can be lost.** A hold of 0.2 seconds, begun 0.15 seconds after letting go, showed no paint. The ticket says "as long or short as I like", and the page puts the rule against flashing first.
- **A gray landscape keeps the screen awake for as long as it's left.** It still had the lock 90 seconds after the last hold, and nothing times it out. A phone that's put down after the bloom won't sleep.
- **A picture that moves without changing its width pauses nothing.** Going from 1280 by 1000 to 1000 by 700 in a stare moved the dot 140 pixels left and 150 up in the window, and the stare went on.
- **With 35,000 matches, the paint came 4 seconds after the arrow.** Nobody is likely to have that many.

## 2027-01-09, a second review, at 3e8d24b

The review above was mostly of input on the stage, so I tried the studio, saving, and what the browser can do to the page. I drove the built page in headless Chromium, and sped up the clock through some rests and stares. No real device was used. I didn't try bugs 1 to 4 again, and mine are numbered on from them.

These were right: trials by the keyboard alone, with a pen, and on a processor slowed six times; a hold with a pen; leaving by a link and coming Back, in a stare and after another tab's changes; clearing the site's data; a failed save that's made good once there's room; Undo after a visit to the first screen; quick double taps on Remove, "Use it anyway" and "Start over with new eyes"; scrolling through 240 matches in three windows; "Save picture", which gave a file for each place and look; 36 arrangements, with no holes in them; and memory over 100 presses of Rearrange.

### Bugs, worst first

5. **When the browser's graphics restart, every picture goes blank and stays so. A stare goes on with no shape, and its match is stored.**
   - Input: with nothing saved, at 1280 by 800, press "Find my ghost colors". One second into the stare, restart the graphics (DevTools' `Browser.crashGpuProcess`). That stands in for a graphics driver's reset, or a phone that takes back the memory. Wait for "Match the ghost", and press Space twice, a second apart.
   - Right: the heart comes straight back, or the trial pauses. README.md says that a match can only follow a whole stare, and SPEC.md that it's stored with the color that produced it.
   - Seen, three times out of three: the heart vanished, and the ring ran on under "Keep your eyes on the dot" for the other 14 seconds. The trial didn't pause, and Coral was stored as "I saw no color". A landscape's stare went blank in the same way, and led on to its gray.
   - In the studio, the landscape, the three thumbnails and the wheel all vanish, even if its tab was in the background at the time. They were still blank 10 seconds after coming back to it. Rearrange brought back the landscape, but not the wheel or the thumbnails. The browser had sent `contextrestored` to each canvas.

6. **Undoing two removals, the earlier one first, swaps the matches, and so the order of their checks.** No match is lost.
   - Input: load the slip, with Gold's ghost changed to #60c0a0 so that Blue and Gold are both Doubtful. Remove Blue and then Gold. Press Blue's Undo, which is the older toast's, and then Gold's. Press "Check 2 doubtful colors".
   - Right: the list is as it was, and Blue is checked first. README.md says that checks go "in the order of their oldest matches", and Blue's is the older.
   - Seen: the list is Coral, Green, Gold, Blue, Teal, Orchid, and "Check 1 of 2" is Gold. Removing all six from the top, and undoing them in that order, saves the notebook backward.

### For the owner to decide

- **Once the notice that a save failed is dismissed, later failures say nothing.** With the storage full, I dismissed it after the second match. Four more were kept with no notice, and the studio listed six, of which one was saved.
- **A tab whose save has failed stops following the others.** After another tab started over, it still listed the forgotten matches and painted for them. Once another tab had saved, its own new matches weren't saved even when there was room again. Its notice stayed up, and the other tab's matches were unharmed.
- **Two quick presses of Enter on Remove take two matches.** At about 0.12 seconds apart, they removed Green and then Blue, which had moved into its row. So did two taps 0.48 seconds apart. A double click removes one. Each has its Undo for 10 seconds, but the toasts don't say which match went.
- **Large text can put buttons out of reach on a phone.** README.md promises the layout only at the usual size of text. With the browser's text at 24 pixels, at 360 by 640, "Watch again" is below the window and "See the prediction" is cut off, and the stage doesn't scroll. At 20 pixels, all fitted in seven windows.
- **Someone who sees few ghosts has their real ones left out.** With "I saw no color" for four of six, clear ghosts of Blue and Gold were both Doubtful, and the paints were mixed from the four blanks. The studio says that two were left out. README.md's limits allow this, but it could be the usual result for someone who is color-blind.
