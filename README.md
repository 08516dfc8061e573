# Holding Up the Tower

Two tour groups compete for trick photographs on a paved plaza, such as the one where a friend seems to prop up the leaning tower. They take turns to line up camera, hand and landmark, and to step into each other's shots. You can play the computer, or a friend on the same screen.

It's a web page written in Stet, whose pages are experimental, and it has been tried only in Chromium.

    stet run --watch     # serves the game at http://127.0.0.1:8080
    stet test --scripts  # needs Chromium and Python
    stet prove

## Your first photograph

On a first visit you have the Red Hats, in the plaza at Noon, against Dawdling, the computer's gentlest skill.

1. Click Otto, and point at the stone c3. Rosa's camera is on b1, and the Tower is on e7.
2. Read the red viewfinder, which says "Height 4/12 = Distance 2/6". Otto's hand is at 4 and the Tower is 12 high, and c3 is 2 of the 6 rows from the camera to the Tower. Both ratios are a third, so his hand seems to touch its top.
3. Click c3. The computer lets this shot through, and the guide under the board says "Click! The Red Hats got the Tower, and move next."

## The rules

The board is nine stones wide and seven deep, from a1 at the front left to i7 at the back right. The Red Hats move first.

| Role | Red Hats | Blue Caps | Height of a raised hand |
|-|-|-|-|
| Photographer | Rosa | Hugo | |
| Child | Pip | Mimi | 2 or 3 |
| Adult | Otto | Vera | 4 or 5 |

The three plazas, Noon, Golden Hour and Lantern Night, each arrange the same five landmarks. The Tower is 12 high, the Dome 10, the Obelisk 9, the Statue 8 and the Fountain 6. All heights are measured from the camera's lens.

### Photographs

- A shot is **lined up** when a child or an adult poses on the line from their own camera to a landmark, and the ratios are equal. With a hand at *h* and a landmark of height *H*, that's exactly *h*/*H* of the way along.
- Anyone else on a stone that the line passes over spoils the shot, even a friend, and so does another landmark. Touching only a stone's corner doesn't count.
- A shot is **ready** if it's lined up and unspoiled, and that side has no photograph of the landmark yet.
- A shot that's ready after the rival's move is taken by itself. If two are, only the taller landmark's is.
- The first side with three photographs wins, and gets the album. There's no draw, and no limit on moves.

### Moves

Each turn, one person walks or photobombs. They then hold still for their group's next turn, since many trial games never ended without that. A group with no room to walk waits a turn.

- A **walk** is one or two stones in a straight or diagonal line, through nothing.
- A **photobomb** is a dash of up to four steps, each to any of the eight neighboring stones that's free. It's legal only if the rival has a shot ready before it, and none after it.
- Each side has one photobomb in a game, and never has to use it. A move that the same person could walk is a walk, and costs nothing.

### Kinds of move

- A **pose** leaves the mover with a shot ready, and doesn't lose the game on the spot.
- A **block** leaves the rival with no shot ready, when they had one. So every photobomb is a block, and stepping into one of two shots isn't.
- A **double** is a pose that is also a block, or that heads off the rival.
- A shot is **one move away** if one walk would make it ready.
- A pose **heads off** a rival who had a shot one move away, if it gives them no photograph, and no walk or photobomb of theirs could then make any shot ready. It may take the stone that they need, bar the way there, or stand in the line.
- A **sure win** is a pose or a double that no move stops, for a side that has two photographs.

### The computer

The computer plays the Blue Caps as Dawdling, Keen or Ruthless, and looks ahead at both sides' walks and photobombs. It chooses in this order:

1. Every skill spoils a winning photograph whenever a walk or its photobomb can. None makes a photobomb that the list under the board leaves out.
2. Keen and Ruthless play a sure win whenever there is one, even if it gives away a first or second photograph. Dawdling may miss it.
3. While Dawdling has a gelato and you have a shot ready, it makes a move that isn't a block, if it has one. That may step into one of two shots, or line up its own.
4. It picks whichever remaining move looks best.

Only Dawdling has a **gelato**, and never more than one. It starts with one, and gets another whenever it blocks. Any photograph of yours finishes it, even one that no move could have stopped, or that Dawdling uncovered. The gelato follows from the moves and isn't saved, and it affects only Dawdling's choice and a label on its panel.

## Playing

Pick one of your group, and point at a marked stone to preview that move through both cameras. Click to go there, or with a finger, tap a second time. A wait takes just one tap. **Rules** has pictures and the keys, and a key that's held down acts once. The winner's album can be saved as a postcard.

**Undo** goes back to a person's last turn, and is the only way to get a photobomb back. There's no redo. **New game** replaces the game in progress, and asks nothing beyond its dialog, which has a Cancel.

**Hint** shows the move that Ruthless would choose, in the guide, in the viewfinders and as a ghost on the board. So does H, and Enter then plays it, even a wait, wherever the mouse and the focus were. Moving the mouse to another marked stone previews that move instead, but a move that only comes to lie under the mouse never takes the preview from another.

### What the page shows

- **The list** under the board has the doubles, blocks and poses that can be played now. Doubles lead, with walks before photobombs. A photobomb is listed only if it's a double, or no walk is a block. On a phone the list is swiped sideways, in three rows if it's long.
- **The guide** answers a rival's ready shot with "Step into the shot!" if a walk blocks, "Only your photobomb stops them." if only that does, and otherwise "No move stops them.", even to a group that has to wait.
- **The preview** of a pose or a double ends "No move stops you." if every reply gives the mover a photograph, and "Only their photobomb stops you." if every walk does but some photobomb doesn't. After a tap or a hint, "Press that stone to go." follows.
- **A mark** is on every stone that the picked person can go to, in front of whoever stands before it. A face shows through a plain spot, and a badge moves aside from it. A click on a marked stone goes there, even through a name tag or a friend's head, so pick that friend by their own stone.
- **A photobomb's** mark is a square with a lightning bolt. Its preview draws a shortest route, and says "This uses up your photobomb." The dasher runs along that route, and the guide announces it, as in "Photobomb! Otto dashed to g2." After an Undo, and in a viewfinder, people also go around things if four steps allow it.
- **A name tag** covers no face, and keeps off other people, tags and marks where it can. It's at its person's feet if there's room, or else on their chest, or beside or above them with a tail. In a tight huddle on a phone it may shrink, or lie over a spot.
- **A viewfinder** brings whoever it blames to the front, wherever they stand, so that their face shows below the hand. It may go on showing a new photograph in place of a second ready shot.
- **A panel** says "Photobomb in hand" or "Photobomb used". Until the game is over, Dawdling's says "Eating gelato" just while it has one, on a label atop the viewfinder that takes no room and ignores previews.
- **From 320 pixels up,** the viewfinders are level and no word in a header is cut short. On a small phone, "you" and the skill go under the groups' names.
- **In New game,** the chosen plaza and rival have a thick border and a tick, which show even with forced colors.

### Saves

The game is saved in the browser as its list of moves, so saves from earlier versions still open. All tabs share it. A tab that hasn't yet heard of another's change drops its own move or undo, and catches up. The computer answers in the tab where the move was made, and in another only if no answer has come two seconds later.

A save can't be read if it's damaged, or has an illegal move. The page then starts Noon against Dawdling, as on a first visit, but with the alert "Your saved game couldn't be read, so this is a new one." That stays until a move or a new game, and the old text is then kept as "outing.unread". A tab that finds such a save only as it's about to replace it drops its move or new game, and shows the alert. But a tab whose own saves are failing keeps the game that it has.

## Limits

- When two tabs race, the move that's dropped isn't announced.
- There's no button to bring back a save that couldn't be read.
- The layout is promised only in the browser's default font size.

## What's proved

The proofs cover the functions that work things out, for every position.

- **Photographs** are taken exactly as the rules say, and nothing else changes an album. None can have a wrong ratio or be taken through another person, and no album has a landmark twice. A side has won exactly when it has three, and both can't (`Scene.is_perfect`, `Album.next_shot`, `Game.after`).
- **The legal moves** are exactly those in the rules, and there's always one until the game is won. Only the mover changes stone, and they hold still for one turn. Nobody shares a stone, and no side photobombs twice. A dash's route is legal, and one is found if any exists (`Game.moves`, `Game.after`, `route_between`).
- **The computer** moves only the Blue Caps, legally, at the saved skill, and follows the first three steps of its order. Dawdling has a gelato just when the rules say, and it makes no difference outside step 3 (`choose_move`, `Outing.computers_move`, `Outing.has_gelato`). A hint is only ever worked out as Ruthless (`show_hint`).
- **The search for the list** finds every pose, block and double, calls no other move one, puts the doubles first with walks before photobombs, and leaves out just the photobombs that it should. Each shot that it says a move lines up, spoils, heads off or puts one move away is real, and no block or double lets the rival score. It finds that no move stops a shot, or only a photobomb does, exactly when that's so (ideas.stet).
- **A viewfinder** finds its picture perfect exactly when a shot is ready, unless it's showing a new photograph. Any fault that it finds is real. It gives a distance just when the poser is on the line between camera and landmark, and that's exact (framing.stet).
- **A save** takes a move exactly when it's legal, and then replays to the position after it. Undo goes back to the latest earlier turn that was a person's (outing.stet).

`Game.try_move` and the search for the list never panic. `choose_move` always ends, and never panics unless the stack runs out. The other claims say nothing about a call that panics or never ends. That a saved move is legal is checked whenever the save is read.

## What's only tested

- The page hands the game on the board to the proved functions, makes the move that's chosen, and shows the hint that's chosen. The compiler does check that only the computer's turn and the hint reach `choose_move`.
- All that the page draws and says is only tested, by reading back its words, its layout and some pixels. Name tags are tried in thousands of drawn huddles, the panels at 35 widths, and New game with forced colors.
- The mouse, the finger and the keys work as described. No key leaves the focus on one move and the preview on another, and the list stays put while a move is tried. For that, style.css keeps room for the guide's longest sentence, so a longer one needs more.
- Keeping the save in the browser, old and unreadable saves, and two tabs at once are only tested. Storage has no lock, so of two saves within a few milliseconds, one may be lost.
- So are how well the computer plays and what it picks in step 4, that a route is a shortest one, where the groups start, the names of stones and people, and where a camera points when no shot is ready.
- The postcard has the winner's three photographs in order, and each kind of move has its own sound.

No test listens to a sound, looks at what an icon shows, or reads the postcard's lettering. The claims in postcard.stet prove only that its words are handed over to be painted.

## The code

It's in site/src.

- **The rules** have no vars or views, and build up in this order: stones, plazas, crowd, shots, routes, album, game. A `Move` is a walk, a photobomb or a wait, and the first two each hold a `Trip`, which says who goes where.
- **On those stand** ideas (the search for the list), lookahead and opponent (the computer's choice), framing (what a camera sees), outing (a game as it's saved) and words.
- **rulebook.stet** states the rules again, for claims to judge the code by. It has its own heights and layouts, so a change to one has to be made in both places.
- **The page's state** is in save (the game in the browser), selection (who is picked, and which move is tried) and play (what a player can do). computer times the computer's answers, and sounds picks and plays the sounds.
- **app.stet** has the page and its keys, views/ has the rest of the markup, and art/ paints the canvases and places the name tags.
- **The tests** are filed by subject, as AGENTS.md says.

The page uses Stet's look, icons, dialog and shortcuts. It leaves out extra/undo, since the saved moves are already a history that outlasts a reload. It leaves out toasts and tooltips, since news and previews go in the guide, where they cover no stones and work with a finger, and a lost save's alert has to stay until the player moves on.
