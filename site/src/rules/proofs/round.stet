// The lemmas which show that replaying a round's shots gives its game.
part of round

proof fn one_more_shot(setup: Setup, shots: [Shot], shot: Shot, game: Game) {
  require identical(played(setup, shots), some(game))
  claim identical(played(setup, shots + [shot]), game.after(shot))
}

proof fn refusal_is_final(setup: Setup, shots: [Shot], count: Int) {
  require 0 <= count <= shots.size
  claim if played(setup, shots[..count]) is none { played(setup, shots) is none }

  if count < shots.size { refusal_is_final(setup, shots[..shots.size - 1], count) }
}
