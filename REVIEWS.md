# Reviews

## 2027-01-08, at 952de8e

**I found no bug.** All of this was on the built site in Chromium, except where it says otherwise. No other browser and no real phone was tried.

- **The proved rules.** I played 96 rounds over all seven fields, with random presses, frame lengths, looks back and retries. At every frame, a separate flood fill of the walls that were drawn agreed with the roster. No family crossed a wall, no wall went missing, and each press took just the gold wall, for one token. Stills, retries, tallies and stars all matched. Another 280 rounds outside a browser, 230 of them won, all ended with no panic.
- **Numbers.** I typed 28 texts, among them both limits, signs, numbers past 2^32 and 2^64, 100,000 leading zeros, and other scripts' digits and spaces. 4821 was won with the same walls at 30 frames a second with late presses, and at 4 with the slow tractor. 7, which needs a second seed, was won too, and its picture has the right name and tally.
- **Records.** A loss in a second tab left the first tab's three stars and rosette. With storage that's full, blocked or damaged, the game goes on, and a failed save is reported.
- **Controls.** I tried double clicks and double taps on the buttons, Space with the focus on each button of a round, held keys, and 17 screen sizes.

### For the owner to decide

1. **A double click on Resume can spend a token.** At 1280x800, play Wild Field 4821, pause while a wall is gold, and double-click the lower part of Resume. Skip the wall appears under the pointer, and takes the second click, so 2 tokens become 1. A double tap does the same at 800x370, but not on an upright phone. README.md allows a press just after a resume, but warns only of a double tap on the field.
2. **A very short screen cuts off the heading.** At 800x280, about what a phone on its side has left under a browser's bars, type 999999 and tap Play this number. The round opens with its panel scrolled down, and the top of "Wild Field" is cut off. Go back then opens with the name out of view, and Cancel partly so. Scrolling brings them back. Play fits at 800x300, and the ticket's own size is 800x370.
3. **A reload loses a Wild Field's number.** Choose Wild Field from the list, play it and reload. The number isn't in the box, the address or storage, so the field is gone unless it was noted or its picture saved. The owner ruled that a round doesn't outlast a reload, but that was before there were numbers.

README.md names three more gaps that can hurt a player. Each still happens, and the owner has already chosen to keep it.

- A double tap on a paused field spends a token if a wall is gold.
- A press that's one frame late buys the next wall, if that one is gold by then.
- Hurrying on a page that stalls skips past walls. At 4 frames a second, 17 of 70 walls in Wild Field 4821 were never drawn gold.
