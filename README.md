# Ahead of the Corn

A one-button game on a canvas. Families are wandering into a corn maze that a tractor is still planting, and the planter doesn't care whom it seals in. You see each row before it's sown, and can have a few of its walls left out.

It's written in Stet, whose pages are experimental. It has been tried only in Chromium.

    stet run --watch    # serves it at http://127.0.0.1:8080, and needs Node 22.15 or later
    stet test           # the page tests need Chromium
    stet prove
    stet release        # writes the site to site/dist

## How to play

- **Press Space, or tap the field,** to skip the wall that's gold. That costs a token, and you start with two.
- **Reunite two groups,** by connecting their passages, to earn two tokens. The best openings rescue and reunite at once. If you run out, the planter may make a reunion for you.
- **Hold F** to hurry, and press **P** to pause. There's a switch for a slower tractor.
- A field gives a star for getting someone out, two for everyone, and three if they all end up in one group. Your browser remembers your best.
- **Save the maze** gives you a picture of the finished field, with everyone's route.

The first field coaches you, the second still warns you, and the third only colors the passages. After that you trace them yourself. The Wild Field is new each time.

## The rules that it keeps

These are proved, for every maze and every order of presses and steps.

- **A family is declared trapped exactly when no passage connects it to the unplanted edge.** That holds after every wall, and not just after every row.
- **Each opening removes one wall and costs one token.** A press that's refused changes neither the plan nor the tokens. With a token in hand, a press on the wall that's next to be sown is never refused.
- **Families never walk through corn.** Every step of every route goes to a neighboring cell, through a place that the tractor has passed and left open.
- **Planted rows never change.** The tractor only adds to the maze, and what it adds is the next item of its plan.
- Tokens are earned exactly when a passage first connects two families, and you never have fewer than none.
- Sowing a gap or an opening never traps anyone, and a trapped family stays trapped.

The proofs take two short definitions in `rules/maze.stet` on trust: when two cells are joined, and when a cell is planted. Those are tested, by examples and against a separate flood fill.

The rest is only tested:

- That the canvas and the panel show what the rules say, that the gold wall is the one that a press skips, and that families stay out of the corn as they glide between cells.
- That each of the six set fields can be won with three stars. A Wild Field is checked by playing it through before it's offered.
- The controls, the hints, the stars and what the browser remembers.
- The routes on the finished maze. The saved picture is painted by the same code, but only its name, format and size are tested.

Nothing tests how the sounds sound.

## Where the brief was silent

- The unplanted edge is every cell that has a side which the tractor hasn't passed. Once the maze is finished, it's the track beyond the last row.
- Gates are one-way, so a gate is never a way out.
- A group is all the families that passages connect. A family that's waiting outside counts as being in the cell at its gate.
- A reunion pays two tokens. If it paid one, it could only refund the opening that made it.

## The code

| In site/src | What it holds |
|-|-|
| rules/ | The maze, its passages, the game and the planter, with the claims. Start at `game.stet` |
| play/ | A round as it unfolds in time, and the words for it, with no browser |
| draw/ | The painting of the canvas and the saved picture |
| ui/ | The page's state, its controls and its panel |

Of Stet's own parts, it uses the look, icons, shortcuts and toasts. It leaves out dialog, since the pause menu and the results have to leave the maze in view. It leaves out tooltips, since every button but Pause has its words on it. The game's news goes in one fixed line and not in toasts, which would cover the field.
