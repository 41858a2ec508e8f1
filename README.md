# Ahead of the Corn

Ahead of the Corn is a one-button game for a web browser. Families are wandering into a corn maze that a tractor is still planting, and its planter doesn't care whom it seals in. You see each row before it's sown, and you can spend a few tokens to have walls left out. Your aim is to get every family out, and to bring them all together on the way.

## Play a first round

You need Stet, and Node 22.15 or later. Run this command in the project's folder, and open http://127.0.0.1:8080.

    stet run

1. Click **Play First Furrow**. You have 2 tokens. The pale green strips are the walls that the tractor means to sow, and each turns gold as the tractor comes to it.
2. After about 11 seconds the tractor stops. The line of words in the panel says "The gold wall would seal a family in. Press now to skip it, for one token." Press **Space**. The wall is left out, and you have 1 token.
3. About 5 seconds later it stops again, and the line says "The gold wall keeps two groups apart. Skip it, and their reunion earns 2 tokens." Press **Space** again.
4. The line says "The Abaras and Brennans are reunited. You earn 2 tokens!" That's your first reunion, and you have 2 tokens again.

The tractor won't wait for you after that. Keep a passage open from every family to the bare soil, until the last row is sown. The best openings rescue and reunite at once. If you run out of tokens, the planter may make a reunion for you.

| To do this | Press | Or use |
|-|-|-|
| Skip the gold wall | Space | Skip the wall, or a tap on the field |
| Hurry the tractor | F, and hold it | Hold to hurry |
| Pause | P | The Pause button |
| Resume | P or Space | Resume, or a tap on the field |
| See which wall trapped someone, and retry | R | Go back |

You earn one **star** for getting someone out, two for getting everyone out, and three if they also end up in one group. Three stars with no retry earn a **rosette**. When the round is over, **Save the maze** gives you a picture of the field with everyone's route.

There are six set fields. The first coaches you, the second still warns you, and the third only colors the passages. After that you trace them yourself. The **Wild Field** is new each time that you choose it. The menu and the pause have switches for the sound and for a slower tractor.

## What is proved, and what is only tested

The game is written in Stet, whose compiler proves claims about the code. The main rules are proved, and all that you see, hear and touch is only tested. Stet's pages are experimental. The game has been tried only in Chromium, with emulated touch and on no real phone.

A few words have exact meanings here. A *slot* is a place where a wall could stand, and the *plan* is what the tractor means to sow in the rest of its row. A *gap* is a slot that the planter leaves empty, and an *opening* is a wall that you skipped. The *unplanted edge* is every cell that has a side which the tractor hasn't passed. Once the maze is finished, it's the track beyond the last row.

### Proved

These rules hold for every maze, and for every order of presses, steps and frames. A retry is a new round, so "never" means within one round.

- **A family is declared trapped exactly when no passage connects it to the unplanted edge.** That holds after every wall, and for the word "Trapped" in the roster of families.
- **Each opening removes one wall and costs one token.** A press skips the gold wall and no other. If no wall is gold, it changes neither the plan nor the tokens.
- **Families never walk through corn.** Every step goes to a neighboring cell, through a slot that the tractor has passed and left open. No step is ever rubbed out.
- **Planted rows never change.** The tractor only adds to the maze, and what it adds is the next item of its plan.
- The tractor passes the slots of each row in turn, and starts the next row at the end where it finished. A cell is planted exactly when the tractor has passed every side that it shares with another.
- Sowing a gap or an opening never traps anyone, and a trapped family stays trapped.
- A group is exactly the families that passages connect. The groups, and the cells that each can reach, are never out of date.
- A wall is gold exactly when you have a token and the tractor is passing that wall, or a gap just before it. So no wall is gold while the tractor turns, or while it passes one that you've skipped.
- Tokens are earned exactly when a passage first connects two families, and you never have fewer than none.
- Unless you press, no token is spent, and nothing that's already in the plan is altered. The demonstration beside the menu makes its own presses.
- The coach never waits for a press that would be refused.
- The stars are counted as described above.

More rules are proved about the line, pausing, looking back, retrying, the records and Wild Fields. They're among the fine points below, and each is marked "It's proved that". No other fine point is proved.

### Only tested

- **What goes into the rules is only tested.** That covers the keys, taps and gestures, the frames, the text in the number's box, and that your own round never runs as a demonstration.
- **What comes out of them is only tested too.** Tests read back the canvas and the panel, with the warnings and the lessons, and they check the layout on phones. They decode the saved picture, and compare its walls, routes and key with the round that was played. They check which notes are played, and that none is with the sound off.
- **That a round always ends, with every free family out, is only tested.** The proofs would still hold if the tractor or the families never moved, and they say nothing about code that panics or never ends.
- Tests check that families stay out of the corn and the hedge as they glide between cells, and that the canvas comes back after the browser's graphics are reset.

Some things are checked as the game runs, and it panics if one is false. A step that a family has planned must be allowed, and a free or reunited family's way must be found. The tractor mustn't sow without a plan or past the last row, and no index or sum may be out of range.

The proofs rest on a few short definitions in `rules/maze.stet`. Claims there say what each means, and tests try them on examples and against a separate flood fill. The proofs about pausing, looking back, which row is retried and which seed is used also rest on Stet's experimental model of a page.

Nothing tests how the sounds sound, the words that are painted on the field, or the page with a phone's keyboard up.

## The fine points

### Gates, reunions and presses

- Gates are one-way, so a gate is never a way out.
- A family that's waiting outside counts as being in the cell at its gate. So it counts toward a reunion, which is paid at once.
- A reunion pays two tokens because one could only refund the opening that made it.
- Each wall is gold for a whole pass before it's sown, as long as you have a token and anyone is still free.
- A press buys the wall that's gold at that moment, even if it was meant for the one before. The page can't know which was meant, and ignoring such presses would shorten the time for the next wall.
- A page that stalls loses time, so the tractor doesn't leap past a wall unless you're hurrying.
- A button that gives up a round does nothing for its first second, in case you were pressing for a wall.

### The line

- It's proved that what a press reports is true. You're told to wait for a gold wall only if you have a token, and that you have none only if that's so. A refused press may report nothing.
- It's proved that what a press reports never hides the news of a trapping. While that news is on show, a press leaves it alone, and the press's words aren't shown later. At any other time they become the latest news at once.
- A press that gets no words is still sounded and acted out on the field, so "No tokens" may float above the tractor.
- The news names each trapped family once. A trapping stays on the line for five seconds of the round, or two while a family is being warned of. A later trapping, reunion or lesson may replace it.

### Pausing

- It's proved that pausing and resuming change neither the maze, the plan nor the tokens. A press in a pause, such as a finger that lands on the field, changes nothing in the round and leaves it paused.
- A wall stays gold in a pause. If a switch or a button other than Resume has the focus, Space works that and doesn't resume.
- After every resume, the tractor stands for one second by the clock, at any speed. Meanwhile the families walk on, the news ages and a press works as usual, so a double tap on a paused field can spend a token. Pausing again gives a fresh second, and a round that's new or started over gets none. All that is only tested, but it's proved that nothing is sown while the tractor stands.

### Looking back

- Go back works during play, in a pause and at the results. It stops the round, and shows a *still* of the field, the row number, the tokens and the roster at the start of a row, when its plan first appeared.
- It opens on the row whose wall made the first trapping. With nobody trapped, it opens on the last row in which the tractor has passed a slot, and never before row 3.
- **Earlier** and **Later**, or the left and right arrows, move by one row, from row 3 to the latest that has started. **Cancel**, or Escape, returns to the round, paused, or to its results.
- Each planned wall whose sowing trapped somebody is red with a cross, on every field, and the line names those families. Tests compare these with a plain model, which sows the maze again.
- A still leaves out the short animations, such as "Trapped!", and shows the plan over the tractor, so that every wall can be seen. Nothing is sounded, and a tap on the field does nothing.
- It's proved that looking back and canceling change nothing in the round. Nor does moving to another row, or a press, a tap or the time that passes meanwhile.

### Retrying

- A button such as **Retry from row 4** gives up the round, and starts a new one from the moment on show. It goes on at once, with the tractor's whole turn ahead. Retries are unlimited, and cost no tokens or stars.
- It's proved that a retry starts with exactly the maze, plan, tokens, trappings and routes that its round had at the start of that row. The still of a row has the same, with no gold wall.
- A retry also restores the time, the news, the lessons and where the families are heading. So the coach gives again any lesson that came later, and what was on the line stays for the rest of its time. Old news isn't sounded again.
- After a retry, the same openings lead to the same maze, in the Wild Field too.
- It's proved that a retry can go back to its own row and the earlier ones, and to nothing that was given up. Its count of retries is one higher, or none if it's from row 3.
- The tally shows that count, in the results and in the saved picture. The count starts at none whenever a field starts from its beginning.

### Records

- Your browser remembers your best stars and your rosette in each field, as soon as the last wall is sown. That's tested after every event of every page test.
- It's proved that adding a result to the records makes none of them worse. It raises only that field's record, and only to the result's stars. That the result is your round's own, and that it's saved, are only tested.
- It's proved that a round with a retry never counts toward a rosette. That a rosette takes three stars is only tested.
- A rosette is never lost, and pausing, looking back and the slow tractor don't forfeit it. Three stars from before there were retries count as one.
- Only the stars, the rosettes and the switches outlast a reload. A round doesn't, and nor does a maze that hasn't been saved. Stars that were won with a retry are saved under a key of their own, which an older page doesn't read or overwrite.

### Wild Fields

- Every Wild Field has a number from 0 to 999999, and the set fields have none. **The same number and the same openings always give the same maze,** in any browser, on any day, at any frame rate and however late each press. That's only tested, by comparing Chromium's walls with those from the same rules outside a browser.
- A round's name includes its number, as in "Wild Field 4821". The name is in the heading, and before the tally in the results and the saved picture. That picture's file is "wild-field-4821-maze.png".
- Wild Field in the list, and the buttons that offer it, draw a new number, while Try again and Play again act as Start over does. To return to a field, type its number in the box below the list, and press Enter or Play this number. Its stars and rosette go into the Wild Field's one record.
- It's proved that a typed number is accepted exactly when, apart from spaces at its ends, it has only the digits 0 to 9 and is at most 999999. It's read as that number, so "0004821" is 4821, and every number can be typed as it's shown.
- Anything else starts nothing, and stays in the box. "Type a number from 0 to 999999." is shown until the text is next changed.
- A field's *seed* is the number from which the planter makes its random choices. A Wild Field's number is its own seed, unless a scripted player fails to win it in a rehearsal. Then it gets the first that passes of the seeds a million, two million and so on above it, so that no two numbers share a seed.
- It's proved that every Wild Field, chosen or typed, has a seed that has passed its rehearsal. That you can then win it is only tested, on 25 Wild Fields and the six set ones.
- It's proved that typing a number gives the seed that it had before, and a round with that number. Start over and a retry keep the field, its seed and its number.
- The page stands still while it searches for a seed, which can take seconds on a slow phone. Nothing proves that the search ends. Of 50,000 numbers that were tried once, 22% needed a second seed and none needed more than seven.

### Fingers, mice and keys

- You can use both thumbs. While one holds Hold to hurry, a tap on any other control acts once, as it does alone. A finger that's still down from play does nothing when it lifts. Of a mouse's buttons, only the main one hurries.
- During play, a finger presses the moment that it lands. The page can't know that a pinch will follow, so a pinch then can spend a token. Pause before you zoom.
- In a pause, a pinch or a drag on the field zooms or moves the page, and leaves the round as it is. Only a tap by one finger, or a click, resumes, and it does so as it lifts.
- A pointer that moves more than 15 pixels is dragging, even if it comes back, and that goes for a mouse too. Two fingers that both land outside play are taken for a pinch, wherever they are, so neither is a tap. A thumb that's still down from play doesn't count as one of the two.
- A double click or a double tap on Resume only resumes. For half a second, a second one does nothing if it's within 8 pixels of the first, or 24 for a finger or a pen, whatever has come under it.
- P, R and F work in any alphabet. A key that gives a Latin letter counts as that letter, and one that gives a letter of another alphabet counts as the key in its place on a US keyboard. With Ctrl, Alt or Meta held, a key is left to the browser.

### What you see

- The controls and the field fit on a phone, either way up. So do the longest name and the number's box with its message, though the menu scrolls to reach the box.
- A phone on its side needs 800 by 280 pixels to show all of a round without scrolling, apart from the two switches, and its buttons keep their height. On a shorter or narrower screen, the panel may scroll.
- A phone has no roster during play, but shows one of letters while you look back.
- Go back is in the panel's top left corner, away from Skip, Hurry and Pause.
- Each family's letter is on its balloon, and balloons are drawn over everything else. When families come together, their balloons rise one above another, so that every letter can be read.
- The maze can't be saved until the field is at rest. The picture's key gives each family's own fate. Its routes keep clear of the corn, and their lanes are narrowed with five families or more.

## The code

    stet run --watch    # serves the page, and rebuilds it after each edit
    stet test --scripts # the page tests need Chromium, and the scripts need Python too
    stet prove
    stet release        # writes the site to site/dist

| In site/src | What it holds |
|-|-|
| rules/ | It has the maze, its passages, the game and the planter, with their claims. Start at `game.stet`. A Wild Field's number is in `wild.stet`. |
| play/ | It has a round as it unfolds in time, and the words for it, with no browser. The claims about a press are in `round.stet`, and `retrying.stet` and `stars.stet` have their own. |
| draw/ | It paints the canvas and the saved picture. |
| ui/ | It has the page's state, its controls and its panel. The claims about a pause and looking back are in `session.stet`, and those about the records in `records.stet`. What counts as a tap is in `pointers.stet` and `contacts.stet`. |
| helpers/ | It has what the tests share, to play a round and to read back the panel and the canvas. |

The scripts in test/ check what a page test can't: sound, zooming, other keyboards and mouse buttons, the saved picture's words and a reset of the graphics. The end of site/style.css lists what each size of screen gets.

**A change to the planter, the advice, the rehearsal or Stet's random numbers can change the Wild Fields that people have noted down.** Seven numbers' walls are pinned in `rules/wild.tests`.

The page, the comments and this README count rows from 1. In code, a `row` is an index from 0.

The page uses the browser's Navigation port only in `pointers.stet`, to send the click that a browser leaves out when another finger is down.

Of Stet's own parts, the page uses the look, icons, shortcuts and toasts. It leaves out dialog, since the pause menu, looking back and the results have to leave the maze in view. It leaves out tooltips, since every button but Pause has its words on it. The game's news goes in one fixed line and not in toasts, which would cover the field.
