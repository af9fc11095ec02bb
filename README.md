# The Hole Keeps Growing

This is a game for two, in a web page. You shoot pucks across a brittle floor, and try to knock your
rival into the hole, or to cut the neck that holds up their ground. You can play a friend or the
computer on one of four floors, or solve six trick shots.

It's written in Stet, whose pages are experimental, and it has only been tried in Chromium.

## Start it, and play a first turn

You need `stet`, and Node 22.15 or later. Run this in the project's folder, and open
http://127.0.0.1:8080.

    stet run --watch

A first visit opens a duel on The Well, in which you're Red and the computer is Gold. The page says
"Red to shoot. Pull a puck back, and let go."

1. Press N to pick your second puck. The controls show a direction of 0° and a power of 20%, and
   four tiles are striped, because that shot would bring them down.
2. Press Space to shoot. The puck slides up past the hole, and those tiles crumble behind it.

The list of shots then reads "1. Red" and "4 tiles crumbled.", the top wall reads "Tremor in 4
shots", and the page says "The computer is taking aim…". The browser keeps your latest game, so a
later visit goes on from there.

## Run the checks

    stet prove
    stet test --scripts

The tests take about five minutes, and need Chromium as well as Node. The script test/gestures.mjs
drives it, and so does any page test that needs layout, touch or sound. Put it on the PATH as
`chromium`, or name it in CHROME_PATH. Before a change lands, .ci/run runs both commands with
`--thorough`.

## The rules

### Winning

- In a duel, each player starts with four pucks, on a floor with a hole of one tile, and they take
  turns. Red opens a new game, and the side that didn't open it opens the rematch.
- The last player with a puck wins. If both lose their last in one turn, it's a draw.
- There's no other draw. Without tremors, a game that makes no progress goes on, as when gentle banks
  off the wall wear nothing.
- A trick shot is an extra, with its own floor and number of pucks. It allows one shot, and has no
  tremors and no pass.

### The floor

- Each tile shows its strength, and loses one for each crossing. Nothing else ever changes a number.
- A crossing is a puck's center leaving a tile, whoever's puck it is, so the tile that it stops on
  isn't crossed. Clipping a corner counts, however slightly.
- A true diagonal through the point where four tiles meet enters neither of the two beside it, so it
  can pass between two holes that meet at a point.
- A puck stands on the tile under its center, and falls at once if that's missing, at any speed.
- When the pucks have stopped, each 0 crumbles, and so does any 1 on the rim of a hole, which is why
  the rim goes soonest. That can make more rim, so a crack runs along a line of 1s.
- Then all the tiles with no edge-connected path to the outer wall fall together.

### Passing

- In a duel that isn't over, the player whose turn it is can pass, as often as they like. The
  computer never passes.
- A pass strikes no puck, moves none and wears no tile. The turn goes to the rival, and any aim or
  pull is dropped.
- A pass is that turn's shot. It has its number in the list, where it reads "Passed.", and it's in
  the total at the end.

### Tremors

- A duel has tremors, unless they're turned off in "New game".
- The count to the next tremor is on the top wall, and starts at 5. Each shot first plays out in
  full. If either side has lost a puck to it, the count goes back to 5, and there's no tremor.
  Otherwise it goes down by one. At 0 a tremor comes, and it goes back to 5.
- A pass takes one from the count too, or two players could pass forever. So at 1 it brings the
  tremor, and that's the one pass that can change the floor, cost pucks or end the game.
- While the count is 1, every tile that shares an edge with a hole is marked, by a white wedge in
  each corner. A new rim that the shot opens isn't marked.
- The tremor takes every marked tile that's still standing, whatever its strength, even by the wall.
  Then cracks run through 1s, islands drop, and pucks go with their tiles. It belongs to that shot's
  turn, and can win, lose or draw the game.
- So a duel with tremors is over within 80 shots, however it's played.

### Aiming

- You can pull a puck back and let go, with a mouse, a finger or a pen. You can also use the sliders
  and "Shoot", and pass by "Pass".
- By keyboard, N picks the next puck, the arrow keys aim, Space shoots and P passes. P works wherever
  the focus is, except in a dialog, and the other keys need it on the floor. N and P go by the letter
  that's typed, so a layout without those letters has to use the buttons.
- A guide shows the shot as far as the first puck that it hits, and stripes the tiles that are sure
  to fall. It includes the tremor only for a shot that hits no puck, since a hit may cost a puck and
  call the tremor off.
- A puck's first aim is at the nearest rival, at 20%. If a duel's guide would show that puck falling,
  the aim is the nearest direction in which it wouldn't, at 5%. If there's none, it stays at the
  rival. A first aim can still lose its puck after a hit, since the guide stops there.

### Presses on the floor

- A click never shoots. A press that never gets half a tile from where it began only picks a puck.
  Once it has gone that far it's a pull, which can ease back to the weakest shot, or to none.
- Escape and the mouse's right button call a pull off. The middle button does nothing, and nor does N
  during a pull.
- A finger or a pen may rest for any time, on a puck or the open floor. It opens no menu, and its pull
  gives the same shot as the mouse's.
- A pinch never shoots, and the floor doesn't zoom. Two fingers on the floor at once call a pull off,
  and no other can begin until every finger has lifted. A finger that's beside the floor is no part
  of a pinch.
- A scroll or a resize never makes a shot, or changes one. If the floor moves beneath a press, the
  pull is called off at the pointer's next move. The puck that it picked stays picked, and a finger
  doesn't press a "Shoot" or a "Pass" that has come beneath it.

### Double clicks and held keys

- A double click or a double tap takes one turn at most, but only within a limit of 0.7 seconds. A
  later press counts, since nobody can tell a slow double click from two clicks.
- To that end, a press on "Shoot" or "Pass" does nothing, however long it's held, if it begins while
  a turn plays out, or within that time of a click or tap that closed a dialog. A pass takes that
  long to play out, and nobody can shoot or pass meanwhile.
- Keys don't wait after a dialog, and the buttons don't wait after a key has closed one.
- A double click leaves the floor's keys working, as a single click does.
- A key that's held shoots or passes only once.

### What can be seen

- Every number can be read between shots, on its tile or on a puck that stands there. It's written
  again on top wherever another puck, the picked puck's ring or the guide would hide it. A pull's own
  band can still cover one, for as long as it's held.
- The hint for a newcomer keeps to the lines between the tiles, clear of every number and puck.
- The pucks of the side to shoot have one to four spots, as their buttons in the picker do. When one
  is lost, the rest are counted from one again.
- The whole floor can be seen after the last shot. The card with the result is above the controls,
  and covers nothing.

### The computer

- The computer plays Gold, and at every level it weighs each shot with its tremor.
- It takes the shot that it shows, once, through any reloads and in any tab. Its luck is drawn afresh
  and saved with each turn and each new game, and it thinks from that alone.

### Saves

- A browser has one game, which all of its tabs show. A turn from a tab that's behind is dropped, and
  the tab catches up.
- A saved game keeps its position. It's replayed from its shots and passes.
- A shot that was saved before every corner counted is replayed as it was played, and the game goes
  on from there by today's rules.
- "New game" remembers the last choice of tremors, and offers them until there's one. "Play again"
  keeps that game's. A game that was saved before there were tremors plays on without them, and
  doesn't count as a choice.
- A save that can't be read starts afresh, solved tricks and all.
- If storage is full or can't be used, the game goes on, and a reload goes back to what was last
  saved. A browser that's killed can lose its last turns too. Storage has no lock, so of two tabs'
  turns in the same few milliseconds, only one is kept.

## The code

| In site/src | What it has |
|-|-|
| rules/ | The game, with no vars or views. Start at floor.stet and game.stet. The lemmas are in proofs/ |
| session, playback, scene | The game in progress, and how a shot is shown |
| aim | The shot that a player is lining up |
| input/floor_presses, input/pull | A press on the floor from start to end, and the shot that a pull gives |
| input/button_presses | Which presses on "Shoot" and "Pass" count |
| input/double_click, input/focus, input/keys | The limit of 0.7 seconds, the keyboard's focus, and the keys |
| saves, sound | What the browser keeps, and what it plays |
| board/, panel/, dialogs/, ending | The views, each with its style sheet |
| helpers.tests | What the page tests share |

The page uses Stet's look, icons, dialogs and shortcuts. It leaves out toasts, since the list of shots
already says what happened and a toast could cover the floor, and tooltips, since only two buttons
have no words and the browser's own `title` does for those.

### Before you change the rules

A save holds moves and not a position, so **a change to the sliding, a floor or the rules of a turn
also changes the games that players have saved.**

- Keep the old behavior for old saves. `Tracking` in rules/slide.stet does that for shots from before
  every corner counted, and rules/saved_setup.stet does it for duels from before tremors.
- site/src/saved_games has two whole games on each floor, one from before every corner counted and
  one from after. If their test fails, players' games would change too, so mend the code and leave
  those files alone.
- A release that changes how the computer thinks would change an aim that was showing at the time.
- Going back to an older release isn't supported. One from before `Tracking` would replay every shot
  the old way, one from before tremors would replay a game without them, and one from before passes
  would take a game back to just before its first pass.

## What is proved

`stet prove` shows that these hold for every floor and every shot, within the limits that
follow them.

### The floor and the pucks

- A tile loses exactly one each time that a puck leaves it, down to 0. A puck that reaches a hole
  goes no further.
- The tiles that crumble are exactly the 0s, and the 1s that are joined to a 0 or a hole, directly or
  through other 1s. The tiles that then drop are exactly those with no edge-connected path to the wall.
- Between shots, every tile has such a path, no 0 stands, no 1 stands on a rim, and every puck is on
  a tile.
- A tile by the wall that's still 2 or more when the pucks have stopped can only fall if it's marked
  and a tremor comes.
- A puck is lost exactly when there's no tile left under its center where it stopped.
- No tile comes back or gets stronger, and no puck appears or changes sides. Standing pucks that
  start apart never end up overlapping.

### Tremors

- Only a duel with tremors has a count, and it always has one. The count starts at 5, and follows the
  rule above. While it's 1, the marked tiles are exactly those on a rim. Otherwise there are none.
- A tremor comes exactly when the count was 1 and the shot or pass cost no puck. It takes every marked
  tile that's left, and then just what the cracks and the islands take. It changes no number.
- A duel with tremors is over within 80 shots, on each of the four floors, passes included.
- Without tremors, a turn is its shot and nothing more.

### Turns

- A shot is allowed exactly when the game isn't over and the puck belongs to the side whose turn it
  is. A trick is over after one shot.
- A pass is allowed exactly in a duel that isn't over, when it isn't the computer's turn.
- A shot or a pass leads to the position that these rules give, and the turn goes to the rival.
- A pass moves no puck and changes no tile's number. Unless it brings a tremor, it leaves the floor
  and the pucks just as they were.
- A player has won exactly when there are pucks and all are theirs. It's a draw exactly when there
  are none. A trick is solved exactly when Red has won it.
- Each turn is recorded with who took it, whether it was a pass, whether it brought a tremor, how many
  tiles fell to the shot and to the tremor, and how many pucks each side lost.
- Replaying a game's shots and passes gives the same position, in the same version of the program.
  A setup and a move each come back unchanged from the form that they're saved in.

### Aiming, and the computer

- A duel's first aim is changed only if the guide shows its puck falling. If the guide shows no fall
  for some direction at 5%, it shows none for the first aim. That doesn't make the aim safe: the
  guide stops at the first hit, and the puck can still be lost after that.
- A press that stays within half a tile of where it began on the floor gives no shot, wherever it
  lands. That a pinch, a scroll or a resize gives none is only tested.
- The computer's turns are exactly Gold's, in a duel against it, and any shot that it chooses is
  allowed.
- New luck is drawn only as the game is saved, apart from the sounds' pitches.

### Where the proofs stop

- **They don't cover the page.** That it passes on what a player does, keeps a player from shooting
  for the computer, and shows, saves and reloads the result, is only tested.
- **They don't cover where a shot is aimed.** The guide, the shot that a pull gives, and which
  direction and power a first aim has, are only tested.
- **They don't cover the path that a puck takes.** That it moves at all, along the right line, and
  takes in each corner that it clips, is only tested. That it stays inside the wall and never jumps
  a tile is checked on every move as the game runs.
- **They don't show that a turn finishes.** That the pucks always stop, and with no error, is only
  tested.

## What is only tested

- The sliding is compared with simpler models. A lone puck is compared with a ruled line, at every
  heading and from drawn places, slow and fast, through banks and into holes. In drawn crowds among
  holes, each puck's crossings are compared with the line that it took, and all stay inside the wall
  and stop. A knock between two pucks is compared with two billiard balls, at drawn angles and speeds.
- The tests check that old saves keep their positions, which games count as a choice of tremors, and
  the exact text that's written to storage.
- They check the opening positions, that every trick can be solved, and that the guide's forecast
  comes true, tremor and all, with its arrow pointing the way that a knock pushes.
- They check that the computer shows and takes one shot through reloads in three tabs, and varies
  between games. They also try how well it plays, and that it reckons with tremors.
- How a report splits a shot's tiles into crumbled and cut off is only tested.
- To check that only a press that's meant takes a turn, the tests draw rests, the comings and goings
  of three fingers, scrolls and resizes beneath a press, and second presses on "Shoot" and "Pass"
  with their gaps and holds. test/gestures.mjs makes a true long press in Chromium, scrolls a page
  that's zoomed, and pulls with a pen and with the middle button. Touch and the pen have only been
  simulated.
- The tests check that every number can be read between the shots of drawn games, with each puck
  picked.
- All that the page draws and does is only tested. That includes the first turn above, clicks that
  slip, interrupted pulls, held keys, a double click or tap on "Pass", a new game in mid-shot,
  reloads, damaged saves, several tabs at once, forty shapes of window, and what the hint, the guide,
  the count, the marks and the ending cover. On each floor, the last frame of each of a few shots is
  compared with the rules' answer. The sounds are only tested to play without an error.

The collapse is also compared with a slow, plain version on random floors, and so are whole turns of
drawn games, with and without tremors and passes.

The tests can't see a CSS animation or hear a sound. That a tremor shakes the floor, keeps still for
reduced motion and is silent when muted was checked by hand. The warning at 1 is tested to be in a
live region, and hasn't been tried with a screen reader.
