// The game that's being played, and the passing of its time.
import storage
import widgets/toasts
import ./effects
import ./rules/calendar
import ./rules/garden { Garden, Refusal }
import ./rules/news
import ./rules/plan { Move }
import ./rules/support { Material, Support }
import ./rules/wall { Pot }
import ./wording

const tick_ms = 1000.0 / F64(calendar.ticks_per_second)
const fast_ticks = 3

// A hidden tab gets no frames, and the time that it missed isn't made up.
const longest_frame_ms = 250.0

live saved = storage.slot<Garden?>("garden", none, on.outside_change: follow_other_tab())

pub var garden = @saved.value else fresh_garden()

// Whether the day is passing. It stops by itself each morning.
pub var is_growing = false
pub var is_fast = false

// Whether this tab made the last move, and hasn't been left since. Only then is its garden sure to
// be the newest.
var is_ahead = false

fn fresh_garden() -> Garden { Garden.with_head_start(u32(Random.below(1_000_000_000))) }

fn save() {
  @saved.set(@garden)
  @is_ahead = true
}

// All of a browser's tabs show one garden, so that none of them saves over another's work.
fn follow_other_tab() {
  @is_ahead = false
  @garden = @saved.value else return
  @is_growing = false
}

pub fn explain(refusal: Refusal) { toasts.show(wording.refusal(refusal), kind: :warning) }

pub fn place(support: Support) {
  @garden.place(support) catch refusal { return explain(refusal) }
  save()
}

pub fn remove(support_id: Int) {
  claim Garden.remove called
  claim before Garden.remove(_, removed_id) { removed_id == support_id }

  @garden.remove(support_id)
  save()
}

pub fn refit(support_id: Int, material: Material) {
  is_changed = @garden.refit(support_id, material) catch refusal { return explain(refusal) }
  if is_changed { save() }
}

pub fn water(pots: [Pot]) {
  with_news(() => for pot in pots { @garden.pour(pot) })
  save()
}

pub fn revise(move: Move) {
  @garden.revise(move) catch objection {
    return toasts.show(wording.objection(objection), kind: :warning)
  }

  save()
}

pub fn replant() {
  @garden.replant()
  save()
}

pub fn start_over() {
  @garden = fresh_garden()
  save()
}

pub fn pause() {
  if not @is_growing { return }
  @is_growing = false
  save()
}

pub fn toggle_growing() {
  @is_growing = not @is_growing and not @garden.is_over()
  save()
}

pub fn toggle_fast() { @is_fast = not @is_fast }

task keep_time {
  var last_frame = await Window.next_frame(), unspent_ms = 0.0
  loop {
    now = await Window.next_frame()
    unspent_ms += min(now - last_frame, longest_frame_ms)
    last_frame = now
    ticks = (unspent_ms / tick_ms).floor()
    unspent_ms -= ticks * tick_ms
    with_news(() => for _ in 0..ticks.to_int_clamped() { tick() })
  }
}

fn with_news(change: fn()) {
  before = news.glance(@garden)
  change()
  for item in news.since(before, @garden) { effects.announce(item) }
}

fn tick() {
  effects.tick()
  if not @is_growing { return @garden.sway() }
  for _ in 0..(if @is_fast { fast_ticks } else { 1 }) {
    @garden.grow()
    if calendar.is_morning(@garden.age) { return pause() }
  }
}

// Tips take hold and stems fall between moves too, so leaving saves even if no day is passing.
task save_when_left {
  loop {
    await Window.wait_for(["visibilitychange", "pagehide"])
    if @is_ahead { save() }
    @is_ahead = false
    @is_growing = false
  }
}

task warn_if_unreadable {
  run while @saved.is_unreadable

  toasts.show(wording.unreadable_garden, kind: :error, duration: 0s)
}
