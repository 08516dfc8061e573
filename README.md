# Holding Up the Tower

Two tour groups compete for trick photographs on a paved plaza, and step into each other's shots. Play the computer at three skills, or a friend on the same screen, in three plazas. It's written in Stet, whose pages are experimental, and it has been tried only in Chromium.

    stet run --watch    # serves it on port 8080
    stet test --scripts # the tests need Chromium, and the script Python too
    stet prove

Pick one of your group, and point at a stone to see that move through both cameras. Click to go there, or with a finger, tap it a second time. The poses and blocks that are one move away are listed under the board, led by any pose that doubles as a block. On a phone the list is swiped sideways, in three rows if it's long. **Rules** has pictures and the keys. A shortcut that's held down acts once. The winner's album can be saved as a postcard.

The hint is always the top skill's move. After H, the guide, the ghost and the viewfinders show it, and Enter plays it, even if it's to wait, wherever the mouse rests and whatever had the focus. A move that only comes to lie under the mouse doesn't take the preview from another, but moving the mouse to another marked stone does.

Every stone that the picked person can reach has a mark, which shows in front of whoever stands before it. A face shows through a plain spot, and a badge moves aside from it. A click on such a stone goes there, even on a friend's head, so pick that friend by their own stone.

A name tag covers no face. It's at its person's feet if there's room, and otherwise on their chest, or beside or above them with a tail that points at them. It keeps off other people, other tags and the marks where it can. In a tight huddle on a phone it may be smaller, or lie over a spot, and a click on a marked stone goes there even under a tag.

A photobomb's mark is a square with a lightning bolt, and it's played as a walk is. Its preview draws a shortest route, and says "This uses up your photobomb." The dasher runs along that route, and the guide announces it, as in "Photobomb! Otto dashed to g2." Each side's panel says "Photobomb in hand" or "Photobomb used". After an Undo, and in a viewfinder, people go around things too, if they can in four steps.

Whenever a viewfinder says that someone is in the way, they pop up at the front of its picture, wherever they stand, so that their face shows below the hand. Everyone else is drawn where they are.

From 320 pixels up, against every rival, the two viewfinders are level, and no word in either header is cut short. On a small phone, "you" and the skill go under the groups' names.

In New game, the chosen plaza and rival have a thick border and a tick, so they stand out in any theme, even with forced colors.

The game is saved in the browser, and all tabs share it. If a tab hasn't yet heard that another has changed the game, it drops its own move or undo and catches up. The computer answers in the tab where the move was made, and in one that was looking on only if no answer has come two seconds later.

If the save can't be read, the page shows the start of Noon against Dawdling, and an alert over the board says "Your saved game couldn't be read, so this is a new one." That stays until a move is made or a new game is started, and the old text is then kept in the browser as "outing.unread". A first visit says nothing. A tab that finds such a save only as it's about to replace it drops its move or its new game, and says so first. But a tab whose own saves are failing keeps the game that it has.

## Limits

- When two tabs race, the move that's dropped isn't announced.
- There's no button to bring back a save that couldn't be read.
- The layout is promised only in the browser's default font size.

## The rules

- A hand at height *h* meets a landmark of height *H* when the poser stands on the line from the camera, exactly *h*/*H* of the way along it. Heights are measured from the lens.
- Anyone else on a stone that the line passes over spoils the shot, even a friend. So does another landmark. Touching only a stone's corner doesn't count.
- Each landmark counts once for each side, and the first side with three gets the album.
- The computer spoils a winning photograph whenever a walk or its photobomb can, even with a gelato.

The brief left these open:

- A move is a walk or a photobomb. A walk is one person going one or two stones, straight or diagonally, through nothing.
- A shot has to survive the rival's next move, and then it's taken by itself. If two survive, the taller landmark's is taken.
- Whoever moved holds still for their group's next turn. Without that, many trial games never ended.
- There's no draw and no limit on moves.
- A group with no room to walk waits a turn.
- There's no redo. A new game replaces the one in progress, and its dialog, with its Cancel, is the only question that's asked.
- A viewfinder may go on showing a new photograph in place of a second ready shot.

### The photobomb

Each side has one in a game. Nobody is forced to use it, and only Undo gives it back.

- In place of a walk, someone who isn't holding still dashes up to four steps, and then holds still as a walker does. Each step is to a neighboring stone, straight or diagonal, with no person or landmark on it. They may turn at any step.
- It's legal only if the rival has a shot ready, and has none once the dash is over.
- A move that the same person could make by walking is a walk, and costs nothing.
- The list under the board has a photobomb only if it's a double, or no walk is a block. Among doubles, walks come first. The board marks every photobomb of the picked person.
- The computer photobombs at every skill, and looks ahead at both sides' photobombs. Neither it nor the hint chooses one that the list leaves out.
- A save keeps its photobombs, and one with an illegal dash can't be read. A save from before there were photobombs opens with both in hand.

When the rival has a shot ready, the guide says "Step into the shot!" if a walk blocks, "Only your photobomb stops them." if only a photobomb does, and otherwise "No move stops them.", even to a group that has to wait.

The preview of a pose or a double ends "No move stops you." if every legal reply gives the mover a photograph, and "Only their photobomb stops you." if every walk does but some photobomb doesn't. After a tap or a hint, "Press that stone to go." follows the preview.

### Poses, blocks and doubles

A side has a shot *ready* if it's lined up and clear, and their album lacks that landmark. Among the legal moves:

- A **pose** leaves the mover with a shot ready, and doesn't lose the game on the spot.
- A **block** leaves the rival with no shot ready, when they had one. Stepping into one of two isn't a block. Every photobomb is a block.
- A pose that's a block too is a **double**, whatever the rival could line up next.
- Any other pose is a double exactly when it **heads off** the rival: it lets them take no photograph, they had a walk that would leave them a shot ready, and now they have none, for any landmark. The mover may take a walk's stone, bar the way there, or stand in the line. A walk that the pose itself opens up counts too. A pose doesn't head them off if they could answer it with a photobomb that lines up a shot.
- A shot is **one move away** if one walk would line it up. A photobomb doesn't count.

### Sure wins

A **sure win** is a pose or a double that no move stops, for a side that has two photographs. Whenever there is one, the hint, Ruthless and Keen choose one, even if it gives the rival a first or second photograph. Dawdling may miss it.

### Dawdling's gelato

Dawdling starts each game with a gelato, and while it has one it lets the player take a shot that's ready, unless that photograph would win. Any photograph that the player takes finishes the gelato, and Dawdling gets another whenever it blocks, by a walk or by its photobomb.

- **A winning photograph is still spoiled,** gelato or not. The gelato's ticket made no such exception, but the brief says that the computer spoils one whenever it can.
- Letting a shot be taken means making a move that isn't a block, so Dawdling may step into one of two. It judges those moves as it does any others, and may line up a shot of its own. If there's no such move, no gelato or no shot ready, it picks among all its usual moves.
- It never has more than one, and no other rival has any. A photograph finishes it even if no move could have stopped that, or if it's one that Dawdling uncovered by stepping aside.
- Until the game is over, the Blue Caps' panel says "Eating gelato" just while Dawdling has one, on a label that's stuck to the top of their viewfinder and takes no room. A preview doesn't change that.
- It follows from the moves played, and a save holds nothing about it. It isn't a rule of the game, so the legal moves, the list, the marks, the guide, the previews and the hint take no notice of it.

## What's proved

The proofs are about the functions that work things out. That the page gives them the game on the board, and draws and says what they answer, is only tested.

Most claims judge the code by rulebook.stet, which states the rules again with its own heights, layouts, cameras and posers. So a change to one of those has to be made in both places.

**Photographs**

- A shot is lined up and clear exactly when the poser is at the exact ratio, in any direction, and the line passes over no other person's or landmark's stone (`Scene.is_perfect`). No photograph can exist with a wrong ratio, or through another person.
- After one side moves, the other gets a photograph if it then has a shot ready. It gets just one, of the tallest such landmark. No move changes an album in any other way (`Game.after`, `Album.next_shot`).
- No album has a landmark twice. A side has won exactly when it has three, and both can't win.

**Moves**

- The legal moves are exactly the walks and photobombs that the rules above allow, or a wait if there's no walk. There's always a legal move until the game is won, and none afterward (`Game.moves`).
- Only the person who walks or dashes changes stone, and they hold still for exactly one turn. Nobody shares a stone.
- A side keeps its photobomb until it plays it, and no move gives it back. The other side never gets a photograph from that move (`Game.after`). No game that can be saved or read has two photobombs by one side (`nobody_photobombs_twice`).
- A dash's route has at most four steps, each to a neighboring stone, and passes through nobody and no landmark. If there's such a route to a free stone, one is found (`route_between`).

**The computer**

- It moves only the Blue Caps, at the skill that's saved with the game, and with a gelato just when it has one (`Outing.computers_move`).
- At every skill its move is legal, and is never a photobomb that the list under the board leaves out. If any legal move stops the player from winning on the spot, it chooses one that does, gelato or not (`choose_move`).
- Whenever there's a sure win, Keen and Ruthless choose one, and then every reply loses the game (`choose_move`). That the page shows such a choice as the hint is only tested.
- Only Dawdling ever has a gelato. It has one exactly when the player has no photograph yet, or it has blocked since their latest (`Outing.has_gelato`).
- With a gelato, it lets a ready shot be taken and keeps its photobomb, if some move allows that without losing the game. In any other position a gelato makes no difference to Dawdling's choice (`choose_move`).
- A hint is never worked out at any skill but the top one, or with a gelato, whoever the rival is (`show_hint`).

**The list, the guide and the viewfinders**

- The search finds every pose, block and double, as they're defined above, and calls no other move one. Doubles come first, and among them walks come first. The list leaves out only the photobombs that aren't doubles, and only when some walk is a block (`ideas_in`, `finds_among`).
- If the search finds that a move lines up a shot, spoils it, heads it off or puts it one move away, then the move does. A block or a double never lets the other side score that turn (`idea_of`).
- After a double that heads off the other side, no reply leaves them with a shot ready, not even a photobomb. Every pose that heads them off is listed as a double (`doubles_leave_no_chance`).
- The search finds that no move stops a shot, or that only a photobomb does, exactly when that's so (`remedy_in`).
- A viewfinder finds its picture perfect exactly when that side has a shot ready, unless it's showing a new photograph. Any fault that it finds is real: someone or something in the way, a hand too high or too low, or a poser out of line (framing.stet).
- It gives a distance, such as 3/6, just when the poser is on the line between camera and landmark. That's exactly how far along the line they stand (`distances`).

**Saves**

- A move can be added to a saved game exactly when it's legal, and the save then replays to the position after that move. Undo goes back to the latest earlier turn that was a person's (outing.stet).

`Game.try_move` and the search for poses and blocks are proved never to panic. `choose_move` is proved to end, and never to panic unless the stack runs out. The other claims say nothing about a call that panics or never ends.

## What's checked at run time

A save is replayed whenever it's read. If one of its moves isn't legal, it counts as a save that can't be read.

## What's only tested

- That the page hands the game on the board to those functions, and makes the move that was chosen. Page tests tell the three skills apart by their replies, and have each find the one move that spoils a winning photograph. The compiler checks that the page reaches `choose_move` only through `Outing.computers_move` or for a hint.
- That the guide and the previews say "No move stops" or "Only … photobomb" just when that's so. A test plays every reply, in drawn games.
- That a route is a shortest one, that the preview draws it, and that the dasher follows it.
- That the panel says "Eating gelato" just while Dawdling has one and the game isn't over, and that this fits and moves nothing, at five widths from 320 pixels up.
- That a save from before there were photobombs, or gelato, opens as it was, and that a new one holds nothing about gelato. Tests have one of each that the old page wrote.
- Where the groups start, and the names of stones and people.
- Where a camera points when no shot is ready.
- How well the computer plays, that it looks ahead at photobombs, which move Dawdling picks when it lets a shot be taken, and that a hint shows the move that was chosen for it.
- Keeping the save in the browser, saying so when it can't be read, and two tabs at once. Storage has no lock, so of two saves within a few milliseconds, one may still be lost.
- That H shows the hint, and Enter then plays it and does nothing else. A test tries a walk, a photobomb and a wait, with the mouse on each of the mover's stones and the focus on one control after another.
- That no key leaves the focus on one move and the preview on another, and that the list of poses stays put while a move is tried. The guide keeps room for its longest sentence in Chromium's default font, so a longer one needs more room in style.css.
- That no name tag covers a face, and that each is by its own person. Tests draw thousands of huddles for the first, and measure the page's own tags in 18 for both.
- That the viewfinders are level and the headers whole, against each rival, at 35 widths.
- That New game shows what's chosen by more than color. test/forced_colors.py compares pictures of each choice, light and dark, with and without forced colors.
- That the postcard is the winner's, with their three photographs in order. Tests decode the saved file for a win by each side, and compare it with the album.
- All that the page draws and says, including the list of poses and blocks. Tests read back its words and some pixels, and check that from every scoring spot the hand is projected onto the landmark's top, and that whoever is blamed has their face in view from every stone of its line.

Tests check which sound a move gets, and that the four kinds of badge have different icons. None listens to a sound, looks at what an icon shows, or reads the postcard's lettering. The claims in postcard.stet prove only that the greeting and each caption are handed over to be painted, and not that they appear.

## The code

It's in site/src. The rules have no vars or views, and build up in this order: stones, plazas, crowd, shots, routes, album, game. On those stand ideas (the search for poses and blocks), lookahead and opponent, framing, outing (the saved game, and the gelato that follows from it) and words. Only claims use rulebook.stet. play.stet has the state, art/ paints the canvases, and views/ has the markup.

It uses Stet's look, icons, dialog and shortcuts. It leaves out extra/undo, since the saved list of moves is already a history that outlasts a reload. It leaves out toasts and tooltips, since news and previews go in the guide, where they cover no stones and work with a finger. A lost save is told in the look's alert, which has to stay until the player moves on.
