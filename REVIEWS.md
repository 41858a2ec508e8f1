# Reviews

## 2027-01-08, at 952de8e

**I found no bug.** All of this was on the built site in Chromium, except where it says otherwise. No other browser and no real phone was tried.

- **The proved rules.** I played 96 rounds over all seven fields, with random presses, frame lengths, looks back and retries. At every frame, a separate flood fill of the walls that were drawn agreed with the roster. No family crossed a wall, no wall went missing, and each press took just the gold wall, for one token. Stills, retries, tallies and stars all matched. Another 280 rounds outside a browser, 230 of them won, all ended with no panic.
- **Numbers.** I typed 28 texts, among them both limits, signs, numbers past 2^32 and 2^64, 100,000 leading zeros, and other scripts' digits and spaces. 4821 was won with the same walls at 30 frames a second with late presses, and at 4 with the slow tractor. 7, which needs a second seed, was won too, and its picture has the right name and tally.
- **Records.** A loss in a second tab left the first tab's three stars and rosette. With storage that's full, blocked or damaged, the game goes on, and a failed save is reported.
- **Controls.** I tried double clicks and double taps on the buttons, Space with the focus on each button of a round, held keys, and 17 screen sizes.

### For the owner to decide

1. **A double click on Resume can spend a token.** At 1280x800, play Wild Field 4821, pause while a wall is gold, and double-click the lower part of Resume. Skip the wall appears under the pointer, and takes the second click, so 2 tokens become 1. A double tap does the same at 800x370, but not on an upright phone. README.md allows a press just after a resume, but warns only of a double tap on the field.
2. **A very short screen cuts off the heading.** At 800x280, about what a phone on its side has left under a browser's bars, type 999999 and tap Play this number. The round opens with its panel scrolled down, and the top of "Wild Field" is cut off. Go back then opens with the name out of view, and Cancel partly so. Scrolling brings them back. Play fits at 800x300, and the ticket's own size is 800x370.
3. **A reload loses a Wild Field's number.** Choose Wild Field from the list, play it and reload. The number isn't in the box, the address or storage, so the field is gone unless it was noted or its picture saved. The owner ruled that a round doesn't outlast a reload, but that was before there were numbers.

README.md names three more gaps that can hurt a player. Each still happens, and the owner has already chosen to keep it.

- A double tap on a paused field spends a token if a wall is gold.
- A press that's one frame late buys the next wall, if that one is gold by then.
- Hurrying on a page that stalls skips past walls. At 4 frames a second, 17 of 70 walls in Wild Field 4821 were never drawn gold.

## 2027-01-08, a second look, at ac340b8

**I found no bug.** This looked where the review above didn't. It was on the released site in Chromium, except where it says otherwise. Touch and keyboard layouts were emulated, and no other browser or real phone was tried.

- **The search for a seed.** Outside a browser, it ended with no panic for 50,000 numbers, 0 to 24999 and 950000 to 974999. 22% needed a second seed, and none needed more than seven.
- **The coach and the warnings.** In 300 rounds of the first two fields with random presses, also outside a browser, all 239 lessons were true. A family was "In danger" exactly when the rest of the plan would have trapped it.
- **Seeing the gold wall.** In nine rounds with no presses, balloons, the tractor and "Trapped!" never hid a gold wall for its whole pass.
- **Long sessions.** I ran half an hour of the demonstration and two hours at a lesson, with faster frames, and 60 retries with a new size and pixel ratio for each. Memory stayed under 4 MB, and the tally counted all 60.
- **Leaving and returning.** A hidden, frozen tab came back paused, and so did a page that the browser's Back restored. That page then kept a rosette that another tab had won meanwhile.
- **Saving.** Saving twice gave two files, and leaving just after Save raised no error. Last Harvest's picture looked right.
- **Browser settings and keys.** I tried dark mode, forced colors, large type, turning a phone in mid-round, and 12 window sizes with a mouse. All fit but 320x256, which is 400% zoom on a laptop and leaves the field 16 pixels wide. Caps Lock, Space with F held, and the keys after Earlier or Later is disabled all work.

### For the owner to decide

1. **Pinching to zoom in on a paused field resumes the round, and can spend a token.** On a 360x640 phone, play Pumpkin Patch, pause at the first gold wall, and spread two fingers on the field. The page zooms, but the first finger resumes and the second presses, so 2 tokens become 1. A pinch during play spends one too, and one while looking back is safe. The owner kept the double tap, but a player who pinches only means to look closer.
2. **Pause and Go back ignore a tap while another finger holds Hold to hurry.** At 360x640, hold it with one thumb and tap Pause with the other. The tractor hurries on, though a tap on the field does count.
3. **P, R and F do nothing on a Russian or Greek keyboard layout.** In Pumpkin Patch, press the keys in their places, which give з, к and а. The round neither pauses, goes back nor hurries. The buttons are still there.
4. **An unlucky number freezes a slow phone for seconds.** With the processor slowed six times, type 959260, which needs seven seeds. The page stands still for about 7 seconds with no sign of work, where 4821 takes about 1. At full speed it takes 0.9. Wild Field in the list can draw such a number too, and about one in 400 needs five seeds or more.
