// The lemma which shows that a collapse leaves no pucks overlapping.
part of game

proof fn survivors_stay_apart(pucks: [Puck], before: Floor, after: Floor) {
  require every cell: Cell { before.has_tile(cell) or not after.has_tile(cell) }
  claim if are_apart(pucks, before) {
    are_apart(pucks.filter(puck => after.has_tile(puck.cell())), after)
  }
}
