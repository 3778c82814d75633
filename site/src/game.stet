// The state of the game, and everything that the player can do to it.
import ./rules/trail { Place }
import ./stage/lineup { Lineup }

pub var place = Place.trail(1)
pub live herd = @place.herd()

pub live lineup = Lineup { horn: [], limit: @herd.limit, rivals: @herd.rivals, outcomes: [] }
