# The Hole Keeps Growing

A game in a web page. Shoot pucks across a brittle floor, knock your rival into the hole, or cut the
neck that holds up their ground. Play a friend or the computer on one of four floors, or solve six
trick shots.

    stet run --watch    # serves it at http://127.0.0.1:8080, and needs Node 22.15 or later
    stet test --scripts
    stet prove

Pull a puck back and let go, with a mouse or a finger. You can also use the sliders, or the arrow
keys, N and Space. P passes. A guide shows the shot as far as the first puck that it hits, and stripes
the tiles that are sure to fall. The count to the next tremor is on the top wall, and a marked tile
has a white wedge in each corner. The browser keeps your latest game.

It's written in Stet, whose pages are experimental, and has only been tried in Chromium.

## The rules

- Each player starts with four pucks, on a floor with a hole of one tile. They take turns to shoot.
- Each tile shows its strength, and loses one for each crossing. A puck shows the number of the tile
  that it covers.
- When the pucks have stopped, each 0 crumbles, and so does any 1 on the rim of a hole. That can make
  more rim, so a crack runs along a line of 1s.
- Then all the tiles with no edge-connected path to the outer wall fall together.
- The last player with a puck wins. If both lose their last in one turn, it's a draw.

A duel has tremors, unless they're turned off in "New game". A trick shot never has them.

- **The count** starts at 5. Each shot first plays out in full. If either side has lost a puck to it,
  the count goes back to 5, and there's no tremor. Otherwise it goes down by one. At 0 a tremor
  comes, and it goes back to 5.
- **The marks.** While the count is 1, every tile that shares an edge with a hole is marked. A new rim
  that the shot opens isn't.
- **The tremor** takes every marked tile that's still standing, whatever its strength, even by the
  wall. Then cracks run through 1s, islands drop, and pucks go with their tiles. No number changes.
  It belongs to that shot's turn, and can win, lose or draw the game.
- **So a duel with tremors is over within 80 shots,** however it's played.

In a duel, a player can pass, by the "Pass" button or the P key.

- **A pass strikes no puck and wears no tile.** The turn goes to the rival, and any aim or pull is
  dropped. A pass never moves a puck or changes a tile's number.
- **Only the player whose turn it is can pass,** in a duel that isn't over, and as often as they like.
  The computer never passes, and a trick shot has no pass.
- **A pass is that turn's shot.** It has its number in the list, where it reads "Passed.", and it's in
  the total at the end. It's saved as any shot is.
- **So a pass takes one from the count, and at 1 it brings the tremor.** That's the one pass that
  doesn't leave the floor as it was, and it can cost pucks or end the game. Otherwise two players
  could pass forever, and a duel with tremors has to be over within 80 shots.
- **A double click, a double tap or a held key passes once,** within the limit that's given below.

The owner has settled these.

- **There's no other draw.** Without tremors, a game that makes no progress goes on, as when gentle
  banks off the wall wear nothing.
- **"New game" remembers the last choice of tremors,** and offers them until there's one. "Play
  again" keeps that game's. A game that was saved before there were tremors plays on without them,
  and doesn't count as a choice.
- **The guide includes the tremor** for a shot that hits no puck. A hit may cost a puck and call the
  tremor off, so then it stripes only what the shot is sure to bring down.
- **The computer weighs each shot with its tremor,** at every level.
- **In a duel, a puck's first aim isn't one that the guide shows falling,** if any direction avoids
  that at the weakest power.
- **A true diagonal passes between two holes** that meet at a point.
- **A save that can't be read starts afresh,** solved tricks and all.
- **A click never shoots.** A press that never gets half a tile from where it began only picks a
  puck. Once it has gone that far it's a pull, which can ease back to the weakest shot, or to none.
- **A finger may rest for any time,** on a puck or the open floor. It opens no menu, and its pull gives
  the same shot as the mouse's. Escape and the mouse's right button call a pull off.
- **A pinch never shoots.** Two fingers on the floor at once call a pull off, and no other can begin
  until every finger has lifted. The floor doesn't zoom.
- **A scroll or a resize never makes a shot, or changes one.** If the floor moves beneath a press, the
  pull is called off at the pointer's next move. The puck that it picked stays picked, and a finger
  doesn't press a "Shoot" or a "Pass" that has come beneath it.
- **A press on "Shoot" or "Pass" does nothing, however long it's held, if it begins while a turn plays
  out, or within 0.7 seconds of a click or tap that closed a dialog.** A later press counts, since
  nobody can tell a slow double click from two clicks. So a double click takes one turn at most only
  within that limit. It leaves the floor's keys working, as a single click does.
- **The computer takes the shot that it shows,** once, through any reloads and in any tab. Its luck
  is drawn afresh and saved with each shot and each new game, and it thinks from that alone. If
  storage is full or can't be used, the game goes on, and a reload goes back to what was last saved.
- **Every number can be read between shots,** on its tile or on a puck that stands there. It's written
  again on top wherever another puck, the picked puck's ring or the guide would hide it. The hint for
  a newcomer keeps to the lines between the tiles, clear of every number and puck. A pull's own band
  can still cover one, for as long as it's held.
- **The whole floor can be seen after the last shot.** The card with the result is above the
  controls, and covers nothing.
- **A pass counts toward a tremor,** so the bound of 80 shots stands.
- **A first aim can lose its puck after a hit,** since the guide stops there.
- **A browser that's killed can lose its last turns,** as can full storage, or two tabs that move at
  once. Going back to an older release isn't supported.
- **N and P go by the letter that's typed,** so a layout without those letters uses the buttons.

Where the brief was silent, I decided these.

- **The rim crumbles soonest** because it gives way at 1, where other tiles last until 0. So nothing
  but a crossing ever changes a number.
- **A crossing** is a puck's center leaving a tile, whoever's puck it is. The tile that it stops on
  isn't crossed. Clipping a corner counts, however slightly, but a true diagonal through the point
  where four tiles meet enters neither of the two beside it.
- **A puck stands on the tile under its center,** and falls at once if that's missing, at any speed.
- **A first aim** is at the nearest rival, at 20%. If a duel's guide would show that puck falling, it's
  the nearest direction that it wouldn't, at 5%. If there's none, the aim stays at the rival.
- **The pucks of the side to shoot have one to four spots,** as their buttons in the picker do. When
  one is lost, the rest are counted from one again.
- **A pass takes 0.7 seconds,** in which nobody can shoot or pass. That's what drops the second half
  of a double click.
- **Keys don't wait after a dialog,** and the buttons don't wait after a key has closed one. A pen may
  rest as a finger does. A finger that's beside the floor is no part of a pinch.
- **P works wherever the focus is,** except in a dialog. The other keys need it on the floor.
- **A trick shot** is an extra, with its own floor and number of pucks, and allows one shot.
- **A saved game keeps its position.** It's replayed from its shots. A shot that was saved before
  every corner counted is replayed as it was played, and the game goes on from there by these rules.
- **A browser has one game,** which all of its tabs show. A shot from a tab that's behind is dropped,
  and the tab catches up.

## What's proved

These hold for every floor and every shot, within the limits that follow them.

The floor and the pucks:

- A tile loses exactly one each time that a puck leaves it, down to 0. A puck that reaches a hole
  goes no further.
- The tiles that crumble are exactly the 0s, and the 1s that are joined to a 0 or a hole, directly or
  through other 1s. The tiles that then drop are exactly those with no edge-connected path to the wall.
- Between shots, every tile has such a path, no 0 stands, no 1 stands on a rim, and every puck is on
  a tile.
- A tile by the wall that's still 2 or more when the pucks have stopped can only fall if it's marked
  and a tremor comes.
- A puck is lost exactly when there's no tile left under its center where it stopped.
- No tile comes back or gets stronger, and no puck appears or changes sides. Standing pucks that
  start apart never end up overlapping.

Tremors:

- Only a duel with tremors has a count, and it always has one. The count starts at 5, and follows the
  rule above. While it's 1, the marked tiles are exactly those on a rim. Otherwise there are none.
- A tremor comes exactly when the count was 1 and the shot or pass cost no puck. It takes every marked
  tile that's left, and then just what the cracks and the islands take. It changes no number.
- A duel with tremors is over within 80 shots, on each of the four floors, passes included.
- Without tremors, a turn is its shot and nothing more.

Turns:

- A shot is allowed exactly when the game isn't over and the puck belongs to the side whose turn it
  is. A trick is over after one shot.
- A pass is allowed exactly in a duel that isn't over, when it isn't the computer's turn.
- A shot or a pass leads to the position that these rules give, and the turn goes to the rival.
- A pass moves no puck and changes no tile's number. Unless it brings a tremor, it leaves the floor
  and the pucks just as they were.
- A player has won exactly when there are pucks and all are theirs. It's a draw exactly when there
  are none. A trick is solved exactly when Red has won it.
- Each turn is recorded with who took it, whether it was a pass, whether it brought a tremor, how many
  tiles fell to the shot and to the tremor, and how many pucks each side lost.
- Replaying a game's shots and passes gives the same position, in the same version of the program.

Aiming, and the computer:

- A duel's first aim is changed only if the guide shows its puck falling. If the guide shows no fall
  for some direction at 5%, it shows none for the first aim. That doesn't make the aim safe: the
  guide stops at the first hit, and the puck can still be lost after that.
- A press that stays within half a tile of where it began on the floor gives no shot, wherever it
  lands. That a pinch, a scroll or a resize gives none is only tested.
- The computer's turns are exactly Gold's, in a duel against it, and any shot that it chooses is
  allowed.
- New luck is drawn only as the game is saved, apart from the sounds' pitches.

Where the proofs stop:

- **They don't cover the page.** That it passes on what a player does, keeps a player from shooting
  for the computer, and shows, saves and reloads the result, is only tested.
- **They don't cover where a shot is aimed.** The guide, the shot that a pull gives, and which
  direction and power a first aim has, are only tested.
- **They don't cover the path that a puck takes.** That it moves at all, along the right line, and
  takes in each corner that it clips, is only tested. That it stays inside the wall and never jumps
  a tile is checked on every move as the game runs.
- **They don't show that a turn finishes.** That the pucks always stop, and with no error, is only
  tested.

## What's only tested

- The sliding. A lone puck is compared with a ruled line, at every heading and from drawn places,
  slow and fast, through banks and into holes. In drawn crowds among holes, each puck's crossings are
  compared with the line that it took, and all stay inside the wall and stop. A knock between two
  pucks is compared with two billiard balls, at drawn angles and speeds.
- That old saves keep their positions. site/src/saved_games has two whole games on each floor, one
  from before every corner counted and one from after. If a change to the sliding or a floor fails
  that test, it would change players' games too. So keep the old behavior for the old shots, as
  `Tracking` in rules/slide.stet does, and leave those files alone. Don't roll back to a release
  from before `Tracking`, which would replay every shot the old way, or from before tremors, which
  would replay a game without them. One from before passes would take a game back to just before its
  first pass.
- The opening positions, that every trick can be solved, and that the guide's forecast comes true,
  tremor and all, with its arrow pointing the way that a knock pushes.
- That the computer shows and takes one shot through reloads in three tabs, and varies between games.
  A release that changes how it thinks would change an aim that was showing at the time.
- How well the computer plays, that it reckons with tremors, and how a report splits a shot's tiles
  into crumbled and cut off.
- That only a press that's meant takes a turn. The tests draw rests, the comings and goings of three
  fingers, scrolls and resizes beneath a press, and second presses on "Shoot" and "Pass" with their
  gaps and holds. test/gestures.mjs makes a true long press in Chromium, and scrolls a page that's
  zoomed. Touch has only been simulated, and a pen hasn't been tried.
- That every number can be read between the shots of drawn games, with each puck picked.
- All that the page draws and does, including clicks that slip, interrupted pulls, held keys, a
  double click or tap on "Pass", a new game in mid-shot, reloads, damaged saves, several tabs at
  once, forty shapes of window, and what the hint, the guide, the count, the marks and the ending
  cover. On each floor, the last frame of each of a few shots is compared with the rules' answer. The
  sounds are only tested to play without an error. Storage has no lock, so of two tabs' shots in the
  same few milliseconds, only one is kept.

The collapse is also compared with a slow, plain version on random floors, and so are whole turns of
drawn games, with and without tremors and passes.

The tests can't see a CSS animation or hear a sound. That a tremor shakes the floor, keeps still for
reduced motion and is silent when muted was checked by hand. The warning at 1 is tested to be in a
live region, and hasn't been tried with a screen reader.

## The code

| In site/src | What it has |
|-|-|
| rules/ | The game, with no vars or views. Start at floor.stet and game.stet. The lemmas are in proofs/ |
| session, playback, scene | The game in progress, and how a shot is shown |
| aim, pull, keys | Lining up a shot, or passing |
| presses | Which presses on "Shoot" and "Pass" count |
| saves, sound | What the browser keeps, and what it plays |
| board/, panel/, dialogs/, ending | The views, each with its style sheet |

The page uses Stet's look, icons, dialogs and shortcuts. It leaves out toasts, since the list of shots
already says what happened and a toast could cover the floor, and tooltips, since only two buttons
have no words and the browser's own `title` does for those.
