// The lemma which shows that replaying a round's shots gives its game.
part of round

proof fn refusal_is_final(setup: Setup, shots: [Shot], count: Int) {
  require 0 <= count <= shots.size
  claim if played(setup, shots[..count]) is none { played(setup, shots) is none }

  if count < shots.size { refusal_is_final(setup, shots[..shots.size - 1], count) }
}
