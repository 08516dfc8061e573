# Holding Up the Tower

Two tour groups compete for trick photographs on a paved plaza, and step into each other's shots. Play the computer at three skills, or a friend on the same screen, in three plazas. It's written in Stet, whose pages are experimental, and it has been tried only in Chromium.

    stet run --watch    # serves it on port 8080
    stet test           # the page tests need Chromium
    stet prove

Pick one of your group, and point at a stone to see that move through both cameras. Click to go there, or with a finger, tap it a second time. The poses and blocks that are one move away are listed under the board, led by any pose that doubles as a block. **Rules** has pictures and the keys. The game is saved in the browser, and the winner's album can be saved as a postcard.

## The rules

- A hand at height *h* meets a landmark of height *H* when the poser stands on the line from the camera, exactly *h*/*H* of the way along it. Heights are measured from the lens.
- Anyone else on a stone that the line passes over spoils the shot, even a friend. So does another landmark. Touching only a stone's corner doesn't count.
- Each landmark counts once for each side, and the first side with three gets the album.
- The computer spoils a winning photograph whenever a single move can.

The brief left these open:

- A move is one person walking one or two stones, straight or diagonally, through nothing.
- A shot has to survive the rival's next move, and then it's taken by itself. If two survive, the taller landmark's is taken.
- Whoever moved holds still for their group's next turn. Without that, many trial games never ended. There's no draw and no limit on moves.
- A group with no room to walk waits a turn.

### Poses, blocks and doubles

A side has a shot *ready* if it's lined up and clear, and their album lacks that landmark. Among the legal moves:

- A **pose** leaves the mover with a shot ready, and doesn't lose the game on the spot.
- A **block** leaves the rival with no shot ready, when they had one. Stepping into one of two isn't a block.
- A pose **doubles as a block** if it's a block too, or if it lets the rival take no photograph and heads off one of their walks.
- A walk is **headed off** if the rival could have made it before the move and had a shot ready, but now can't make it or would have none. So the mover may take its stone, bar the way there, or stand in the line. The rival may still have other walks that work.

## What's proved

- Every photograph has the exact ratio, and nobody but the poser on any stone that the line passes over between camera and landmark (`Photo` in shots.stet, and stones.stet).
- After each move, the rival gets one photograph if it has a clear shot of a new landmark, with everyone where they then stand. Otherwise neither album changes (`Game.after`).
- No album has a landmark twice. A side has won exactly when it has three, and both can't win.
- A move shifts only the walker, and nobody shares a stone. The list of moves has every legal move and no other, and is empty only when the game is won.
- At every skill, the move that the computer chooses is legal, and if any legal move stops the other side from winning on the spot, so does that one (`choose_move`).
- The verdict behind a viewfinder's caption is "perfect" exactly when the shot is lined up and clear. A move that's found to spoil a ready shot never lets the rival score that turn.

These say nothing about a call that panics.

## What's only tested

- How far people walk, and that they hold still.
- That a shot is judged from its own camera, poser and landmark, and their heights. The claims share that lookup with the code.
- That a stone which the line misses never counts as being in the way.
- Finding the poses, the blocks and the doubles, choosing where a camera points, and how well the computer plays.
- Saving, undo and two tabs at once.
- All that the page draws and says, and that it makes the move that was chosen. Tests read back its words and some pixels, and check that from every scoring spot the hand is projected onto the landmark's top.

No test listens to the sounds, or looks at the postcard's picture.

## The code

It's in site/src. The rules have no vars or views, and build up in this order: stones, plazas, crowd, shots, album, game. On those stand ideas (the search for poses and blocks), lookahead and opponent, framing, outing (the saved game) and words. play.stet has the state, art/ paints the canvases, and views/ has the markup.

It uses Stet's look, icons, dialog and shortcuts. It leaves out extra/undo, since the saved list of moves is already a history that outlasts a reload. It leaves out toasts and tooltips, since news and previews go in the guide, where they cover no stones and work with a finger.
