import ../rules/game { Game }
import ../rules/grid { column_of, row_of, side }

// A small, plain picture of a floor and its pucks.
pub view Thumbnail(game: Game) {
  <svg viewBox="0 0 {side} {side}" aria-hidden="true">
    for cell, tile in game.floor.tiles key cell {
      if tile is some(strength) {
        <rect
          x={column_of(cell)}
          y={row_of(cell)}
          width="0.94"
          height="0.94"
          data-strength={strength}
        />
      }
    }
    for puck in game.pucks {
      <circle cx={puck.position.x} cy={puck.position.y} r="0.45" data-team={puck.team.name}/>
    }
  </svg>
}
