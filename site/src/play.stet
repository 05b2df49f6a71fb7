// The game that's being played.
import ./rules/garden { Garden }

pub var garden = Garden(u32(Random.below(1_000_000_000)))
