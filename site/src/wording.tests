import random
import ./rules/fixtures { any_morning, refusal_of }
import ./rules/garden { grow_days }

fn suggests_waiting(notice: Str) -> Bool {
  ["again", "later", "morning", "once", "soon", "tomorrow", "until", "wait", "yet"].any(
    word => notice.lower_ascii().contains(word)
  )
}

test "no refusal of a refit tells the gardener to wait, if it's the same on the last morning" {
  set_time_limit(120s)
  var rng = random.new(1), lasting = 0
  for _ in 0..20 {
    garden = any_morning(edit rng)
    var last_morning = copy garden
    grow_days(edit last_morning, 9 - garden.age / 420)
    for id, _ in garden.balcony.supports {
      for material in Material.all {
        var today = copy garden, at_last = copy last_morning
        reason = refusal_of(edit today, id, material) else continue
        if refusal_of(edit at_last, id, material) != reason { continue }
        expect not suggests_waiting(refusal(reason))
        if reason is :would_slip_or_sag(_) { lasting += 1 }
      }
    }
  }

  expect lasting > 0 and suggests_waiting(refusal(:none_left_today))
}
