// The game that's being played.
import ./rules/game { Game }
import ./rules/house { Level }

pub var level = Level.bedroom
pub var game = Game(Level.bedroom.room())
