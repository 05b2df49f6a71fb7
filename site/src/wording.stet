// The words for things in the garden.
import ./rules/garden { Refusal }

pub table refusal(reason: Refusal) -> Str {
  :season_over     => "The season is over. Sow again, and then you can build."
  :none_left_today => "That's all of today's supports. Grow a day to get three more."
  :wall_full       => "The wall is full. Take something down with the shears."
  :too_short       => "That's too short to climb. Drag a little farther."
}
