// The game that's being played.
import ./rules/arena { Arena }

pub var game = Arena.well.opening(:red)
