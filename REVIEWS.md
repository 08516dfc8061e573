# Reviews

## 2027-01-08, of 93a6d9a

Two bugs, both in the H key. None was found in the rules, the computer's play, the gelato or the saves.

### What was tried

All of it was on the built page, in headless Chromium, in real time.

- 58 games, in the three plazas and against all four rivals, were compared with a separate model of README.md's rules. In 1,235 positions it agreed on the legal moves, the marks, the list, what the guide and each preview promise, the albums, the photobombs and the gelato. None of the computer's 525 answers gave away a win that it could stop, broke the gelato's rule or was a photobomb that the list leaves out.
- The mouse, keys and touch, alone and mixed. Double clicks, two and three quick taps, a group that has to wait, Undo after a win, the postcard, and a phone held both ways.
- Storage that's full or blocked, and a save that's cut short, replaced and then put back. Two tabs that move at the same instant, and a tab that's closed while the computer thinks. A save of 2,000 moves opens in under a second, and a hint took at most 0.3 s.

### Bugs

**1. With the mouse resting on a stone, H previews a move that isn't the hint, and Enter plays a different one.**

- Input: Noon, a new game. Click Rosa, point at c2, and press H without moving the mouse.
- Right: the guide says "Otto to c3 lines up the Tower. Press that stone to go.", and the ghost and the viewfinders show that move. README.md says that the hint is the top skill's move, and that no key leaves the focus on one move and the preview on another.
- Seen: the guide says "Otto to c2 lines nothing up yet.", a move that nobody asked about. The focus is on c3, and Enter plays Otto to c3.
- It can show a losing move in answer to H. Noon, between friends: Pip c3, Mimi e1, Rosa a2, Vera g3, Pip d3, Hugo g2, Otto a3, Vera f4, Rosa c2. Click Mimi, point at f1, and press H. The hint is Hugo to e4, but the guide says "Hugo to f1 lets them win with the Dome.", and the ghost and the viewfinders show that. Only a focus ring marks e4. A second H shows the hint.
- It also happens with nobody picked, as with the mouse on a3 at the start of Noon.

**2. When the hint is to wait, Enter after H doesn't play it, and can take a move back.** This is rare, since the group has to be hemmed in.

- Input: Noon, between friends: Pip c2, Vera e1, Rosa a1, Mimi d2, Pip b2, Hugo f1, Otto b1, Vera c1, Pip a2, Mimi b2, Otto c2, Hugo d1, Pip b1, Mimi a2, Otto b2, Hugo c2. Press H and then Enter.
- Right: the Red Hats wait a turn. README.md says "after H, Enter plays the hint".
- Seen: the guide previews "Wait a turn", and Enter does nothing. Now click "Wait a turn", click Undo, and press H and Enter again. That takes back Hugo's move to c2, and there's no redo.

### For the owner to decide

- **Should a dropped move be announced?** README.md says that of two moves made at once in two tabs, one may be lost. In 12 such races the tabs always ended up agreeing, but the page has no message for the move that went.
- **Should the page offer a way back to a save that it couldn't read?** The text is kept, as README.md says, and opens once it's mended and put back. That takes the browser's developer tools.
- **Should the two panels stay level on a small phone?** Against Dawdling at 360 pixels, "Blue Caps" wraps beside "dawd…", which pushes the blue panel's contents down a line.
