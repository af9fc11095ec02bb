# Reviews

## 2027-01-09, at 141cb1d, where the review below didn't look

**One bug found, in pulling with a finger.** I tried the built page in Chromium 156. Touch was
simulated, and I had no real phone.

- The sliding: 55,276 shots against a model that was written afresh from the program's constants, with
  steps 200 times finer. In 99.5% every puck ended within a quarter of a tile, and in 75 shots one was
  over a tile away. The few of those that I traced turned on a hole's very edge or a graze.
- 16.5 million random shots through the rules, built as a native program, on all four floors. None
  panicked, or slid for more than 2.2 s. Every striped tile fell, and a guide that showed no hit was
  always right about its puck.
- Long presses, pinches, and scrolling during a press. A double tap on the ending's buttons in 21
  shapes of window, which never took a turn. A game that ends beneath a dialog.
- Going Back to a tab that was left in mid-shot while another played on, and a browser that's closed
  or killed. Other keyboard layouts, and forced colors. Ruthless answers in 3 s on a CPU slowed sixfold.

### Bugs

1. **A finger that rests before it pulls can't shoot.**
   - **Input:** a first visit at 390x800, in Chromium's phone mode. Put a finger on Red's first puck,
     keep it still for a second, pull it a tile and a half straight down, and let go.
   - **The right answer:** the puck is shot at 0° and 43%. README says to pull back and let go "with a
     mouse or a finger", and that once a press has gone half a tile "it's a pull". It gives no time
     limit, and pausing to choose a shot is ordinary play.
   - **What it did:** nothing. There's no band and no shot, and it's still "Red to shoot". The player
     has to lift the finger and start again. Rests of 0.7, 1 and 2 s all failed, and so did 1 s on the
     open floor. A rest of 0.6 s or less shoots, as does a mouse that rests for 2 s, or a finger that
     rests in mid-pull.
   - **To see it:** use the DevTools protocol's `Emulation.setEmitTouchEventsForMouse`, with the
     `mobile` configuration, and `Input.emulateTouchFromMouseEvent`. Touches sent by
     `Input.dispatchTouchEvent` never become a long press, and don't show it.

### For the owner to decide

None of these clearly breaks a rule in README.md. The worst is first.

1. **A pinch on the floor takes a shot.** At 390x800, in a new game on The Well, put one finger on the
   bottom left corner of the hole and a second on its top right, and spread each by two tiles across
   and two up or down. Nothing zooms, and Red shoots (1, 45°, 93) and loses that puck. Should a second
   finger call a pull off?
2. **A click shoots if the page scrolls during it.** At 800x950, in a new game on The Well, press the
   mouse on Red's second puck, turn the wheel down by 100 pixels, slip by one pixel, and let go. Red
   shoots (2, 359°, 52). The pointer has hardly moved, but the floor has. It didn't happen in windows
   where the controls are beside the floor.
3. **A browser that's killed loses its last turns.** With a friend and no tremors, pass 20 times, wait
   20 s, and kill the browser. It reopens with 7. After a wait of 70 s, or an ordinary close, it has
   all 20. README says only that "the browser keeps your latest game".
4. **The picked puck can hide the number of a tile that it isn't on.** With a friend on The Well, play
   (4, 146°, 91), (2, 335°, 48), (2, 238°, 41), (3, 181°, 12), (2, 0°, 15), (1, 299°, 30) and
   (1, 355°, 17), without tremors. Gold's first puck covers most of the 3 in the second row and fourth
   column, and shows the 4 of the tile above. README promises every number only before the first shot.
5. **P doesn't pass on a Russian or Greek keyboard layout,** where that key types з or π.

## 2027-01-08, at d80405c, after passing was added

**No bug found.** I tried the built page in Chromium, by mouse, keys and simulated touch.

- The ticket's eight cases. P with Caps Lock, Shift, Ctrl, Alt and Meta, in each dialog, and in the
  middle of a pull or a slider's drag. Enter and Space held through a pass that ends the game.
- 2,208 random games (46,649 turns) on all four floors, with passes, and with and without tremors,
  opened as saves. Each floor and list of shots matched a separate model of README's rules. The model's
  sliding was copied from the program, so this doesn't check the sliding. No duel with tremors took
  more than 44 shots.
- 155 random turns played on the page, against a friend or the computer, with reloads in mid-turn.
  Every striped tile fell, the computer never passed, and there was no error.
- Two tabs at once, full storage, damaged saves, and a save of 5,000 passes, which opens in a second.
- What a double tap on a dialog's button lands on, in some fifty shapes of window.

### For the owner to decide

These can cost a player something. None breaks a rule in README.md. The worst is first.

1. **A pass can cost pucks or the game.** The ticket says that the turn goes to the rival "with the
   floor as it was", but a pass at a count of 1 brings the tremor. With a friend on The Well, pass 20
   times. The last reads "Passed. A tremor took 16 tiles. Red lost 2 pucks. Gold lost 2 pucks.", and
   the 30th draws the game. The count and the marks warn of it, but the Pass button doesn't. The
   author chose this so that a duel with tremors still ends within 80 shots. Which should give way?
2. **A first aim can lose its own puck with no warning,** since the guide stops at the first hit. With
   a friend on Rafts and no tremors, play (1, 315°, 18), (1, 349°, 16), (4, 270°, 18), a pass,
   (2, 101°, 23) and (2, 270°, 12). Red's first aim is 49° at 20%, with no cross. Shooting it loses
   that puck, and one of Gold's. In 536 random positions, 16 first aims lost their own puck unwarned.
3. **A slow double click or tap can use up a turn.** Two clicks on Pass that are 0.75 s apart pass for
   both players, and so do two that are 0.3 s apart if the second is held for 0.6 s. At 0.5 s apart
   they pass once. On a phone, a second tap 0.45 s after one that closes a dialog presses what was
   beneath. At 390x620, that passes Red's first turn after "Start". At 390x680, it takes the one shot
   of "Borrowed Puck". At 0.35 s it does neither.
4. **The release from before passes cuts a game short.** Opened in 32c0fb6, a save of six turns whose
   second is a pass shows only the first, and the next shot saves over the rest. README warns against
   rolling back.
5. **Turns can go unsaved.** With storage full, five turns were played, and a reload went back to the
   first. Of a pass and a shot made in two tabs in the same millisecond, one is kept, and both tabs
   then show that one. README gives both.
