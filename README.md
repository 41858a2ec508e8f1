# Ahead of the Corn

A one-button game on a canvas. Families are wandering into a corn maze that a tractor is still planting, and the planter doesn't care whom it seals in. You see each row before it's sown, and can have a few of its walls left out.

It's written in Stet, whose pages are experimental. It has been tried only in Chromium.

    stet run --watch    # serves it at http://127.0.0.1:8080, and needs Node 22.15 or later
    stet test --scripts # the page tests need Chromium, and the scripts need Python too
    stet prove
    stet release        # writes the site to site/dist

## How to play

- **Press Space, or tap the field,** to skip the wall that's gold. That costs a token, and you start with two.
- **Reunite two groups,** by connecting their passages, to earn two tokens. The best openings rescue and reunite at once. If you run out, the planter may make a reunion for you.
- **Hold F** to hurry, and press **P** to pause. There's a switch for a slower tractor.
- **P, R and F work in any alphabet.** A key that gives a letter of another alphabet than the Latin one counts as the key in its place on a US keyboard. One that gives a Latin letter counts as that letter. With Ctrl, Alt or Meta held, a key is left to the browser.
- **You can use both thumbs.** While one holds Hold to hurry, a tap on Pause, Go back or any other control acts once, as it does alone. A finger that's still down from play does nothing when it lifts.
- **To resume,** tap the field, press P or Space, or click Resume. That never costs a token. The tractor then stands for one second by the clock, at any speed, and a press in that second works as usual. So a double tap on a paused field is a resume and then a press, which can spend a token.
- **A double click or a double tap on Resume only resumes.** For half a second, a second one at the same point does nothing, whatever has come under it.
- **Pause before zooming.** In a pause, a pinch or a drag on the field zooms or moves the page, and leaves the round as it is. Only a tap by one finger, or a click, resumes, and it does so as it lifts. During play a finger presses the moment that it lands, since the page can't know that a pinch will follow, so a pinch then can spend a token.
- **Press R, or Go back,** to see which wall trapped someone, and to retry from any row.
- A field gives a star for getting someone out, two for everyone, and three if they all end up in one group. Your browser remembers your best, as soon as the last wall is sown.
- Three stars with no retry earn a **rosette**, which is remembered in the same way and never lost. Pausing, looking back and the slow tractor don't forfeit it. Three stars from before there were retries count as one.
- **Save the maze** gives you a picture of the finished field, with everyone's route. The routes keep clear of the corn.
- Each family's letter is on its balloon, and can be read even when families stand in one cell.
- A phone on its side needs 800 by 280 pixels to show all of a round without scrolling, apart from the two switches. On a shorter or narrower screen, the panel may scroll.
- A button that gives up a round does nothing for its first second, in case you were pressing for a wall.

The first field coaches you, the second still warns you, and the third only colors the passages. After that you trace them yourself. The Wild Field is new each time that you choose it.

### A Wild Field's number

- Every Wild Field has a number from 0 to 999999, and the six set fields have none. **The same number and the same openings always give the same maze,** in any browser and on any day.
- A round's name includes it, as in "Wild Field 4821": in the heading, and before the tally in the results and the saved picture. That picture's file is "wild-field-4821-maze.png".
- Start over, Try again, Play again and a retry keep the number. Wild Field in the list, and the buttons that offer it, start a new one.
- **To play one again,** type its number in the box below the list, and press Enter or Play this number. Spaces at either end and leading zeros are ignored.
- Anything else starts nothing, and stays in the box. "Type a number from 0 to 999999." is shown until the text is next changed.
- The page stands still while it searches for a Wild Field's seed, which can take seconds on a slow phone.
- A field that's typed in is a Wild Field like any other. Its stars and rosette go into the Wild Field's one record.

### Looking back

- **Go back** works during play, in a pause and at the results. It stops the round, and shows a still of the field, the row number, the tokens and the roster at the start of a row, when its plan first appeared.
- It opens on the row whose wall made the first trapping. With nobody trapped, it opens on the last row in which the tractor has passed a slot, and never before row 3.
- **Earlier** and **Later**, or the left and right arrows, move by one row, from row 3 to the latest that has started.
- Each planned wall whose sowing trapped somebody is marked, on every field, and the line names those families. No wall is gold.
- Meanwhile nothing is sown, spent or sounded, and a tap on the field does nothing.
- **Cancel**, or Escape, returns to the round, paused, or to its results.

### Retrying

- **Retry from row 4** gives up the round, and starts a new one from the moment on show. It goes on at once, with the tractor's whole turn ahead.
- Later openings, reunions, trappings and footsteps are gone, and the coach gives again any lesson that came later. Old news isn't sounded again.
- The same openings lead to the same maze, in the Wild Field too.
- The new round can go back as far as row 3, but not to anything that was given up.
- Retries are unlimited, and cost no tokens or stars. The tally counts them, in the results and in the saved picture. The count returns to none whenever the field starts from its beginning, which includes a retry from row 3.

## The rules that it keeps

### Proved

These hold for every maze, and every order of presses, steps and frames. A retry is a new round, so "never" means within one round.

A *slot* is a place where a wall could stand, and the *plan* is what the tractor means to sow in the rest of its row. A *gap* is a slot that the planter leaves empty, and an *opening* is a wall that you skipped.

#### The maze and the families

- **A family is declared trapped exactly when no passage connects it to the unplanted edge.** That holds after every wall, and for the word "Trapped" in the roster.
- A cell is planted exactly when the tractor has passed every side that it shares with another. The tractor passes the slots of each row in turn, and starts the next row at the end where it finished.
- Sowing a gap or an opening never traps anyone, and a trapped family stays trapped.
- **Families never walk through corn.** Every step goes to a neighboring cell, through a slot that the tractor has passed and left open. No step is ever rubbed out.
- **Planted rows never change.** The tractor only adds to the maze, and what it adds is the next item of its plan.
- A group is exactly the families that passages connect. The groups, and the cells that each can reach, are never out of date.

#### Presses and tokens

- **Each opening removes one wall and costs one token.** A press skips the gold wall and no other. If no wall is gold, it changes neither the plan nor the tokens.
- A wall is gold exactly when you have a token and the tractor is passing that wall, or a gap just before it. So no wall is gold while the tractor turns, or while it passes one that you've skipped.
- Unless you press, no token is spent, and nothing that's already in the plan is altered. The demonstration on the first screen makes its own presses. That your own round never runs as a demonstration is only tested.
- Tokens are earned exactly when a passage first connects two families, and you never have fewer than none.
- What a press reports is true. You're told to wait for a gold wall only if you have a token, and that you have none only if that's so. A refused press may report nothing.
- **What a press reports never hides the news of a trapping.** While that news is on show, a press leaves it alone, and the press's words aren't shown later. At any other time they become the latest news at once. How long news stays on show is only tested.
- The coach never waits for a press that would be refused.

#### Pausing, looking back and retrying

- **Pausing and resuming change neither the maze, the plan nor the tokens.** A press in a pause, such as a finger that lands on the field, changes nothing in the round and leaves it paused. Telling a tap, which resumes, from a pinch, a drag or a second click is only tested.
- **Nothing is sown while the tractor stands after a resume.** That every resume makes it stand, and for one second, is only tested.
- **Looking back and canceling change nothing in the round.** Nor does moving to another row, or a press, a tap or the time that passes meanwhile.
- **A retry starts with exactly the maze, plan, tokens, trappings and routes that its round had at the start of that row.** The still of a row has the same, with no gold wall.
- A retry can go back to its own row and the earlier ones, and to nothing that was given up. Its count of retries is one higher, or none if it's from row 3.

#### Stars and records

- You get one star if only some families have a way out, two if they all do, and three if they're also one group.
- **Adding a result to the records makes none of them worse.** It raises only that field's record, and only to the result's stars. That the result is your round's own, and that it's saved, are only tested.
- A round with a retry never counts toward a rosette. That a rosette takes three stars is only tested.

#### Wild Fields

A field's *seed* is the number from which the planter makes its random choices.

- **Typing the number of a Wild Field gives the seed that it had before,** and the round has the number that was typed. Start over and a retry keep the field, its seed and its number. That the same seed and openings then give the same maze is only tested.
- Every Wild Field, chosen or typed, has a seed that has passed a rehearsal by a scripted player. That passing means you can win it is only tested, on 25 wild fields and the six set ones.
- A typed number is accepted exactly when, apart from spaces at its ends, it's all digits and at most 999999. It's read as that number, so every number can be typed as it's shown.

### Where the proofs stop

- **What goes into the rules, and what's shown of them, is only tested.** That's passing on a key, a tap, a frame or the text in the box. It's also all that the canvas, the panel and the saved picture show, including the news and a Wild Field's number.
- The proofs would still hold if the tractor or the families never moved. They also say nothing about code that panics or never ends. That a round always ends, with every free family out, is only tested.
- Nothing proves that the search for a Wild Field's seed ends. Of 50,000 numbers that were tried once, 22% needed a second seed and none needed more than seven.
- The proofs rest on a few short definitions in `rules/maze.stet`. Claims there say what each means, and they're also tried on examples and against a separate flood fill.
- The proofs about pausing, looking back, which row is retried and which seed is used also rest on Stet's experimental model of a page.

### Checked as it runs

A step that a family has planned must be allowed, a free or reunited family's way must be found, and the tractor mustn't sow without a plan or past the last row. Each of those panics if it's false, as does an index or a sum that's out of range.

### Only tested

- That the canvas shows what the rules say: the walls, the hedge and its gates, the plan in both directions, the gold wall, the openings and the colors. That the panel does too.
- That families stay out of the corn and the hedge as they glide between cells, and that the news names each trapped family once.
- That each wall is gold for a whole pass before it's sown, as long as you have a token and anyone is still free. That a page which stalls loses time, so the tractor doesn't leap past a wall unless you're hurrying.
- The controls, the warnings, the coach's lessons and what the browser remembers. That a finished maze's stars and rosette are in the records is tested after every event of every page test.
- Which row looking back opens on, which walls it marks and whom it names. The last two are compared with a plain model, which sows the maze again.
- That a retry also restores the time, the news, the lessons and where the families are heading, and that the same openings then lead to the same maze.
- That the same number and openings give the same maze, at any frame rate and however late each press. Seven numbers' walls are pinned in `rules/wild.tests`, since **a change to the planter, to the rehearsal's player or to Stet's random numbers would change the fields that people have noted down.** The page's walls are compared with those from the same rules outside a browser, but only in Chromium.
- That no balloon covers a letter, and that with eight families no route in the saved picture touches the corn.
- That the controls and the field fit on a phone, either way up, with Go back clear of the other buttons. So do the number's box, its message and the longest name, though the first screen scrolls to reach the box. No test brings up a phone's keyboard.
- That a round is wholly in view at 800 by 280, on every field and with the longest lines, and that its buttons keep their height.
- That a tap acts once while a thumb is down, and that the thumb does nothing as it lifts. That gestures of up to three fingers leave a paused round alone, and that the page really zooms (`test/zoom.py`). That a second click on Resume works no control, at random points and screen sizes. Touch is emulated, and no real phone has been tried.
- That P, R and F go by their places in other alphabets, and by their letters in the Latin one (`test/keyboard_layouts.py`).
- That the canvas comes back after the browser's graphics are reset. That's `test/graphics_reset.py`.
- The routes on the finished maze, step by step, for families that got out and for those that didn't.
- The saved picture. It's decoded, and its walls, its routes and the colors of its key are compared with the round that was played. It can't be saved until the field is at rest.
- That the picture's key gives each family's own fate, that its tally gives a Wild Field's number, counts a retry and fits (`test/picture_key.py`), and that only the main mouse button hurries (`test/hurry_button.py`).
- That no note is started with Sound off, and which notes an opening, a reunion, a trapping and a press with no gold wall play with it on. That looking back and retrying sound no old news (`test/sound.py`).

Nothing tests how the sounds sound, or the words that are painted on the field.

## Where the brief was silent

- The unplanted edge is every cell that has a side which the tractor hasn't passed. Once the maze is finished, it's the track beyond the last row.
- Gates are one-way, so a gate is never a way out.
- A group is all the families that passages connect. A family that's waiting outside counts as being in the cell at its gate. So it counts toward a reunion, which is paid at once.
- A reunion pays two tokens. If it paid one, it could only refund the opening that made it.
- A press while the tractor turns is refused, at no cost.
- A press always buys the wall that's gold at that moment, even if it was meant for the one before. The page can't know which was meant, and ignoring such presses would shorten the time for the next wall.
- A player who hurries on a stalling page may miss a wall.
- The news of a trapping stays on the line for five seconds of the round, or two while a family is being warned of. A later trapping, reunion or lesson may replace it. A press gets no words on the line only while a trapping is there. It still sounds and is acted out on the field, so "No tokens" may float above the tractor.
- A wall stays gold in a pause. Space resumes, unless another button or a switch has the focus.
- A pointer that moves more than 15 pixels is dragging, even if it comes back, and that goes for a mouse too. Two fingers that both land outside play are taken for a pinch, wherever they are, so neither is a tap. A thumb that's still down from play doesn't count as one of the two.
- A second click on Resume is at the same point if it's within 8 pixels of the first, or 24 for a finger or a pen.
- Only the tractor stands after a resume, so the families walk on and the news ages. Pausing again gives a fresh second. A new round, or one that's started over, gets none.
- A still leaves out the short animations, such as "Trapped!", and shows the plan over the tractor, so that every wall can be seen. A marked wall is red, with a cross.
- A retry keeps the news from before its row, so what was on the line then stays for the rest of its time, silently.
- Go back is in the panel's top left corner, away from Skip, Hurry and Pause. A phone has no roster during play, but shows one of letters while looking back.
- When families come together, their balloons rise one above another. Balloons are drawn over everything else.
- The routes' lanes are narrowed with five families or more.
- Every number gives a field that can be won, and keeps the number that was typed. A number is its own seed, unless that fails its rehearsal. Then it gets the first that passes of the seeds a million, two million and so on above it, so that no two numbers share a seed.
- Leading zeros don't count toward the six digits, so "0004821" is 4821. Only the digits 0 to 9 are read.
- A round, or a maze that hasn't been saved, doesn't outlast a reload. Only the stars, the rosettes and the switches do. Stars that were won with a retry are saved under a key of their own, which an older page doesn't read or overwrite.

## The code

| In site/src | What it holds |
|-|-|
| rules/ | The maze, its passages, the game and the planter, with the claims. Start at `game.stet`. A Wild Field's number is in `wild.stet` |
| play/ | A round as it unfolds in time, and the words for it, with no browser. The claims about a press, a retry and the stars are in `round.stet` |
| draw/ | The painting of the canvas and the saved picture |
| ui/ | The page's state, its controls and its panel. The claims about a pause and looking back are in `session.stet`, and those about the records in `records.stet`. What counts as a tap is in `pointers.stet` |

The page uses the browser's Navigation port only in `pointers.stet`, to send the click that a browser leaves out when another finger is down.

Of Stet's own parts, it uses the look, icons, shortcuts and toasts. It leaves out dialog, since the pause menu, looking back and the results have to leave the maze in view. It leaves out tooltips, since every button but Pause has its words on it. The game's news goes in one fixed line and not in toasts, which would cover the field.
