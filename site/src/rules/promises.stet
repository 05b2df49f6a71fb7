// A green ring is a promise: unless something is cut, that tip takes hold within a day.
//
// A growing tip could outgrow its ring before it came round. So the ticks to come are rehearsed,
// and the vine waits, without growing, until its tip has taken hold. For that the garden saves two
// readings of its clock for each pot:
//
// - `grows_again_at` is when the wait ends, and the vine is waiting just until then. It's worked
//   out again whenever the trellis changes.
// - `promised_until` is when the promise runs out, a day after the wait began. A refit may put off
//   the end of the wait, but not past this. It means nothing for a vine that isn't waiting.
import ./balcony { Balcony }
import ./calendar { ticks_per_day }
import ./garden { Refusal }
import ./shoot
import ./support { Support }
import ./sweep
import ./wall { pot_count }

// A reading of the garden's clock for each pot.
type Times = [Size; pot_count]

// No wait is begun that's longer than a circle and a half, and the tick after the hold. That's time
// for a new bud to lengthen and go once around, and a longer rehearsal would slow the frames of a
// drag.
const longest_new_wait = shoot.ticks_per_circle * 3 / 2 + 1

// `added` has just been put on the balcony. Each tip whose ring meets it is promised a hold, if it
// will take one soon. A tip that's waiting already keeps its earlier promise.
pub fn make(
  edit grows_again_at: Times,
  edit promised_until: Times,
  added: Support,
  balcony: Balcony,
  clock: Size,
) {
  ends = waits_needed(grows_again_at, added, balcony, clock)
  for pot in wall.pots {
    begins_to_wait = grows_again_at[pot] <= clock < ends[pot]
    if begins_to_wait { promised_until[pot] = clock + ticks_per_day }
  }

  grows_again_at = ends
}

// A cut may break a promise. A vine whose tip would now miss has nothing more to wait for.
pub fn drop_broken(edit grows_again_at: Times, balcony: Balcony, clock: Size) {
  grows_again_at = waits_needed(grows_again_at, none, balcony, clock)
}

// A refit may not break one. This fails, and changes nothing, if a waiting tip would have no hold
// in time on the refitted balcony.
pub fn keep_or_refuse(
  edit grows_again_at: Times,
  promised_until: Times,
  refitted: Balcony,
  clock: Size,
) {
  var ends = grows_again_at
  for index, vine in refitted.vines {
    pot = vine.pot
    if grows_again_at[pot] <= clock or vine.tip().hold is not none { continue }

    // A garden from before there were refits has only the wait to go by.
    latest = max(promised_until[pot], grows_again_at[pot])
    ends[pot] = end_of_wait(refitted, index, clock, latest) else fail Refusal.promised(pot)
  }

  grows_again_at = ends
}

// A vine whose ring meets the added support may begin to wait. Any other keeps what's left of its
// wait, if it still needs it.
fn waits_needed(grows_again_at: Times, added: Support?, balcony: Balcony, clock: Size) -> Times {
  var ends: Times = [0; pot_count]
  for index, vine in balcony.vines {
    is_offered =
      added is some(support) and sweep.current_ring_meets(vine, support, balcony.supports)
    was = grows_again_at[vine.pot]
    latest = if is_offered { max(was, clock + longest_new_wait) } else { was }
    if end_of_wait(balcony, index, clock, latest) is some(end) { ends[vine.pot] = end }
  }

  ends
}

// When a vine that waits for its tip to take hold could grow again, unless that's after `latest`.
fn end_of_wait(balcony: Balcony, index: Int, clock: Size, latest: Int) -> Int? {
  // Within a tick, a vine grows before its tip takes hold, and growing would spoil what was
  // rehearsed. So a wait ends one tick after the hold, and the hold has to come before `latest`.
  ticks = try sweep.ticks_to_catch(balcony, index, clock, latest - 1 - clock)
  clock + ticks + 1
}
