import random
import ./rules/garden { Garden, grow_days }
import ./rules/refit { any_morning, refusal_of }

fn suggests_waiting(notice: Str) -> Bool {
  ["again", "later", "morning", "once", "soon", "tomorrow", "until", "wait", "yet"].any(
    word => notice.lower_ascii().contains(word)
  )
}

fn refusal_to_refit(take garden: Garden, id: Int, material: Material) -> Refusal? {
  refusal_of(edit garden, id, material)
}

test "no refusal of a refit tells the gardener to wait, if it's the same on the last morning" {
  set_time_limit(120s)
  var rng = random.new(1), lasting = 0
  for _ in 0..20 {
    garden = any_morning(edit rng)
    var last_morning = copy garden
    grow_days(edit last_morning, 9 - garden.age / 420)
    for id, _ in garden.balcony.supports {
      for material in Material.all {
        reason = refusal_to_refit(garden, id, material) else continue
        if refusal_to_refit(last_morning, id, material) != reason { continue }
        expect not suggests_waiting(refusal(reason))
        if reason is :would_slip_or_sag(_) { lasting += 1 }
      }
    }
  }

  expect lasting > 0 and suggests_waiting(refusal(:none_left_today))
}
