// Tells when a press is only the rest of a double click. tools.stet decides which of those to
// ignore.
import ./rules/point { Point }

const double_click_ms = 500.0

data Click { at: Point, time_ms: F64 }

// A press repeats one of these clicks if it begins soon after it, and nearer to it than `range`.
pub type RecentClicks { range: F64, clicks: List<Click> = [] }

// Their places are on the wall, in centimeters.
pub fn RecentClicks.on_the_wall() -> RecentClicks { RecentClicks { range: 5.0 } }

// Their places are in the window, in pixels.
pub fn RecentClicks.on_the_screen() -> RecentClicks { RecentClicks { range: 30.0 } }

pub fn RecentClicks.add(edit self, at: Point, time_ms: F64) {
  @clicks.retain(click => click.is_recent(time_ms))
  @clicks.push(Click { at, time_ms })
}

pub fn RecentClicks.are_repeated_by(self, press: Point, now_ms: F64) -> Bool {
  @clicks.any(click => click.is_recent(now_ms) and click.at.distance_to(press) < @range)
}

fn Click.is_recent(self, now_ms: F64) -> Bool { now_ms - @time_ms < double_click_ms }
