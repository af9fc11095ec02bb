// The lemma which shows that replaying a round's moves gives its game.
part of round

proof fn refusal_is_final(setup: Setup, moves: [Move], count: Int) {
  require 0 <= count <= moves.size
  claim if played(setup, moves[..count]) is none { played(setup, moves) is none }

  if count < moves.size { refusal_is_final(setup, moves[..moves.size - 1], count) }
}
