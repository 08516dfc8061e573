# Reviews

## 2027-01-08, of 93a6d9a

Two bugs, both in the H key. None was found in the rules, the computer's play, the gelato or the saves.

### What was tried

All of it was on the built page, in headless Chromium, in real time.

- 58 games, in the three plazas and against all four rivals, were compared with a separate model of README.md's rules. In 1,235 positions it agreed on the legal moves, the marks, the list, what the guide and each preview promise, the albums, the photobombs and the gelato. None of the computer's 525 answers gave away a win that it could stop, broke the gelato's rule or was a photobomb that the list leaves out.
- The mouse, keys and touch, alone and mixed. Double clicks, two and three quick taps, a group that has to wait, Undo after a win, the postcard, and a phone held both ways.
- Storage that's full or blocked, and a save that's cut short, replaced and then put back. Two tabs that move at the same instant, and a tab that's closed while the computer thinks. A save of 2,000 moves opens in under a second, and a hint took at most 0.3 s.

### Bugs

**1. With the mouse resting on a stone, H previews a move that isn't the hint, and Enter plays a different one.**

- Input: Noon, a new game. Click Rosa, point at c2, and press H without moving the mouse.
- Right: the guide says "Otto to c3 lines up the Tower. Press that stone to go.", and the ghost and the viewfinders show that move. README.md says that the hint is the top skill's move, and that no key leaves the focus on one move and the preview on another.
- Seen: the guide says "Otto to c2 lines nothing up yet.", a move that nobody asked about. The focus is on c3, and Enter plays Otto to c3.
- It can show a losing move in answer to H. Noon, between friends: Pip c3, Mimi e1, Rosa a2, Vera g3, Pip d3, Hugo g2, Otto a3, Vera f4, Rosa c2. Click Mimi, point at f1, and press H. The hint is Hugo to e4, but the guide says "Hugo to f1 lets them win with the Dome.", and the ghost and the viewfinders show that. Only a focus ring marks e4. A second H shows the hint.
- It also happens with nobody picked, as with the mouse on a3 at the start of Noon.

**2. When the hint is to wait, Enter after H doesn't play it, and can take a move back.** This is rare, since the group has to be hemmed in.

- Input: Noon, between friends: Pip c2, Vera e1, Rosa a1, Mimi d2, Pip b2, Hugo f1, Otto b1, Vera c1, Pip a2, Mimi b2, Otto c2, Hugo d1, Pip b1, Mimi a2, Otto b2, Hugo c2. Press H and then Enter.
- Right: the Red Hats wait a turn. README.md says "after H, Enter plays the hint".
- Seen: the guide previews "Wait a turn", and Enter does nothing. Now click "Wait a turn", click Undo, and press H and Enter again. That takes back Hugo's move to c2, and there's no redo.

### For the owner to decide

- **Should a dropped move be announced?** README.md says that of two moves made at once in two tabs, one may be lost. In 12 such races the tabs always ended up agreeing, but the page has no message for the move that went.
- **Should the page offer a way back to a save that it couldn't read?** The text is kept, as README.md says, and opens once it's mended and put back. That takes the browser's developer tools.
- **Should the two panels stay level on a small phone?** Against Dawdling at 360 pixels, "Blue Caps" wraps beside "dawd…", which pushes the blue panel's contents down a line.

## 2027-01-08, a second look, of 04d286e

One more bug, in the hint's choice of move. The code hasn't changed since the review above, so its two bugs and three questions are still open.

### What was tried

It was in headless Chromium, with no real phone or screen reader, and on the built page unless it says otherwise.

- Whether the hint and Ruthless finish a game that they've won. A separate model found positions with a winning pose that no move stops, and the page was asked for a hint in 300 of them.
- 1,520 random clicks, keys and resizes in 38 games, fast enough to cut walks and dashes short. Nothing panicked, and after each game every canvas and all the text were the same as after a reload.
- The picture from every scoring spot in the three plazas, drawn by the game's camera in a scratch page. Each shows the hand on its landmark's top.
- Keys inside dialogs, with Ctrl or Caps Lock, and a held Enter. The album arriving over Rules or New game, and Undo before it opens.
- Coming back with the Back button, or to a frozen tab, after moves in another. Storage that's cleared during a game.
- Dark mode, high contrast, and the browser's larger fonts.

### Bugs

**1. The hint can pass over a sure win, and following it can go round in circles for ever.** Ruthless passes over such wins too.

- Input: Noon, between friends: Otto c3, Mimi b2, Rosa c2, Vera e3, Pip d3, Mimi a3, Otto b3, Vera g1. The Red Hats have two photographs. Click Hint.
- Right: Pip to f3, which wins whatever the Blue Caps reply. The page's own preview of it says "Pip to f3 lines up the Fountain. No move stops you." Getting the third photograph is the aim of the game, and the hint is meant to be the top skill's move.
- Seen: "Rosa to c4 puts the Fountain one move away." The hint passed over such a win in 25 of the 300 positions. The win is put off and not lost, most often by one turn.
- It can be put off without end. Golden Hour, between friends: Otto b2, Mimi g3, Pip f4, Vera h2, Rosa d3, Mimi g2, Pip f3, Vera e3, Rosa c2, Hugo f1, Otto a1, Vera g5, Pip d3, Mimi e4, Rosa b1, Hugo f3, Pip e2. From here, play the hint for the Blue Caps each turn. For the Red Hats play Rosa f4, Pip e3, Rosa g4, Pip d3, and then repeat Rosa f5, Pip c4, Rosa g4, Pip d3. The hints go round Mimi a5, Hugo h5, Mimi c5, Hugo f7, back to the same position. On all 16 turns that were played, the list had a winning pose that said "No move stops you.", and the hint was never that.
- Against Ruthless, open a save of Lantern Night: Pip c3, Mimi g3, Rosa a2, Vera f4, Pip a3, Hugo f3, Otto e1, Vera g5, Rosa c2, Hugo g4, Pip c3. Vera to h5 wins whatever the reply. In 8 of 20 tries Ruthless moved Mimi instead.

### For the owner to decide

- **Should the list stay put with a larger font?** README.md promises room only in the default one. Set the browser's font to 24 pixels, in a window of 1280 by 600. In Golden Hour between friends, play Pip e1, Mimi g2, and point at the middle of "Otto to e4" in the list. Its preview pushes it from under the pointer, so the preview goes, and a click there plays nothing. At 20 pixels, a window of 390 or less also scrolls sideways.
- **Should New game show what's chosen in high contrast?** With forced colors, as in Windows' contrast themes, no plaza or rival looks chosen. Clicking Golden Hour and Keen gives the same picture, pixel for pixel, as clicking Lantern Night and Ruthless.
