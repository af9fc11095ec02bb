# Reviews

## 2027-01-08, at d80405c, after passing was added

**No bug found.** I tried the built page in Chromium, by mouse, keys and simulated touch.

- The ticket's eight cases. P with Caps Lock, Shift, Ctrl, Alt and Meta, in each dialog, and in the
  middle of a pull or a slider's drag. Enter and Space held through a pass that ends the game.
- 2,208 random games (46,649 turns) on all four floors, with passes, and with and without tremors,
  opened as saves. Each floor and list of shots matched a separate model of README's rules. The model's
  sliding was copied from the program, so this doesn't check the sliding. No duel with tremors took
  more than 44 shots.
- 155 random turns played on the page, against a friend or the computer, with reloads in mid-turn.
  Every striped tile fell, the computer never passed, and there was no error.
- Two tabs at once, full storage, damaged saves, and a save of 5,000 passes, which opens in a second.
- What a double tap on a dialog's button lands on, in some fifty shapes of window.

### For the owner to decide

These can cost a player something. None breaks a rule in README.md. The worst is first.

1. **A pass can cost pucks or the game.** The ticket says that the turn goes to the rival "with the
   floor as it was", but a pass at a count of 1 brings the tremor. With a friend on The Well, pass 20
   times. The last reads "Passed. A tremor took 16 tiles. Red lost 2 pucks. Gold lost 2 pucks.", and
   the 30th draws the game. The count and the marks warn of it, but the Pass button doesn't. The
   author chose this so that a duel with tremors still ends within 80 shots. Which should give way?
2. **A first aim can lose its own puck with no warning,** since the guide stops at the first hit. With
   a friend on Rafts and no tremors, play (1, 315°, 18), (1, 349°, 16), (4, 270°, 18), a pass,
   (2, 101°, 23) and (2, 270°, 12). Red's first aim is 49° at 20%, with no cross. Shooting it loses
   that puck, and one of Gold's. In 536 random positions, 16 first aims lost their own puck unwarned.
3. **A slow double click or tap can use up a turn.** Two clicks on Pass that are 0.75 s apart pass for
   both players, and so do two that are 0.3 s apart if the second is held for 0.6 s. At 0.5 s apart
   they pass once. On a phone, a second tap 0.45 s after one that closes a dialog presses what was
   beneath. At 390x620, that passes Red's first turn after "Start". At 390x680, it takes the one shot
   of "Borrowed Puck". At 0.35 s it does neither.
4. **The release from before passes cuts a game short.** Opened in 32c0fb6, a save of six turns whose
   second is a pass shows only the first, and the next shot saves over the rest. README warns against
   rolling back.
5. **Turns can go unsaved.** With storage full, five turns were played, and a reload went back to the
   first. Of a pass and a shot made in two tabs in the same millisecond, one is kept, and both tabs
   then show that one. README gives both.
