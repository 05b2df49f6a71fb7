// The whole game: a balcony, its days and years, and what the gardener may do in them.
//
// The claims about seeds include `Balcony.grew_from`, so they also say that each vine keeps its
// hand and all of its segments.
import json { Json }
import random
import ./balcony { Balcony, Seed }
import ./calendar { Age, ticks_per_day }
import ./genes { Family, Genes }
import ./growth
import ./harvest { Spare }
import ./plan { Move, Objection, Plan, Tin }
import ./point { Point }
import ./posture
import ./promises
import ./replanting
import ./shadow { Shadow }
import ./support { Material, Support }
import ./sweep
import ./vine { Vine }
import ./wall { Pot, pot_count }

pub const supports_per_day = 3
pub const most_supports = 60
pub const shortest_support = 12.0
pub const full_pot = 3 * ticks_per_day

// How many more ticks a pot's water will last.
pub type Water = Int where 0 <= it <= full_pot

pub type Refusal =
  | season_over
  | none_left_today
  | wall_full
  | too_short
  | too_long
  | cannot_grip(Pot)
  | would_slip_or_sag(Pot)
  | promised(Pot)

pub data PastVine { genes: Genes, seeds: Size, is_from_tin: Bool = false }
pub data PastYear { vines: List<PastVine> }

pub type Garden {
  // All of the game's chance follows from this number.
  pub readonly luck: u32,
  pub readonly balcony: Balcony,
  pub readonly shadow: Shadow,
  pub readonly age: Age = 0,
  pub readonly water: [Water; pot_count] = [ticks_per_day; pot_count],
  pub readonly past_years: List<PastYear> = [],
  // This counts every tick, since tips circle even while the day stands still.
  pub readonly clock: Size = 0,
  // The supports that were placed or refitted today have this id or a later one.
  first_id_today: Int,
  // When each vine's wait for a hold ends. See promises.stet for this and `promised_until`.
  grows_again_at: [Size; pot_count] = [0; pot_count],
  pub readonly plan: Plan = Plan([]),
  // When each waiting vine's promise runs out.
  promised_until: [Size; pot_count] = [0; pot_count],
}
  // allow(slow-guard): With six pots, it's settled by the seventh vine.
  claim @balcony.is_well_planted()
  claim @balcony.supports.size <= most_supports
  // At most three of the standing supports were placed or refitted today, and the next will count.
  claim @balcony.supports.count((id, _) => id >= @first_id_today) <= 3
  claim @first_id_today <= @balcony.next_support_id
  // No vine is kept waiting for more than a day.
  claim every pot in 0..pot_count { @grows_again_at[pot] <= @clock + ticks_per_day }
  claim every pot in 0..pot_count { @promised_until[pot] <= @clock + ticks_per_day }

pub Garden is Json

// One of each family, with a pole and a string to show how it's done.
pub fn Garden.new(luck: u32) -> Garden {
  claim result.balcony.vines.size == 6 and result.balcony.is_seedless()

  var rng = random.new(luck), balcony = Balcony()
  balcony.sow(wall.pots.map(pot => Seed { pot, genes: Genes.founder(Family.all[pot], edit rng) }))
  balcony.add(Support(:pole, Point(145.0, 4.0), Point(140.0, 82.0)))
  balcony.add(Support(:string, Point(191.0, 24.0), Point(214.0, 88.0)))
  spring(luck, balcony, Shadow.for_year(1, edit rng), [], [])
}

// The two vines with the example supports have already climbed them, and are searching again.
pub fn Garden.with_head_start(luck: u32) -> Garden {
  claim result.balcony.vines.size == 6 and result.balcony.is_seedless()

  // `Garden.new` puts the example supports by these vines.
  examples = [2, 3]

  // They wait a little over one circle, so that both have taken hold before they grow.
  waiting_ticks = 200

  // They then grow at about their own pace. A first year's vine climbs a segment in 17 to 20 ticks.
  ticks_per_segment = 18

  // By then they've passed the tops of their supports, but aren't yet long enough to droop.
  total_ticks = 900

  var garden = Garden(luck)
  while garden.clock < total_ticks {
    garden.sway()
    if garden.clock < waiting_ticks or garden.clock % ticks_per_segment != 0 { continue }
    for index in examples {
      growth.advance(edit garden.balcony, index, garden.clock, true)
    }
  }

  garden
}

// A season begins with seedlings that have just come up.
fn spring(
  luck: u32,
  take sown: Balcony,
  take shadow: Shadow,
  take past_years: List<PastYear>,
  tin: Tin,
) -> Garden {
  proved require sown.is_well_planted() and sown.supports.size <= most_supports

  for index in 0..sown.vines.size { growth.sprout(edit sown, index) }

  Garden {
    luck,
    first_id_today: sown.next_support_id,
    balcony: sown,
    shadow,
    past_years,
    plan: Plan(tin),
  }
}

pub fn Garden.year(self) -> Int { @past_years.size + 1 }

pub fn Garden.is_untouched(self) -> Bool {
  @year() == 1 and @age == 0 and @balcony.next_support_id == @first_id_today
}

pub fn Garden.is_over(self) -> Bool { @age == calendar.season_end }

pub fn Garden.seed_count(self) -> Int { @balcony.vines.sum(vine => vine.seed_count()) }

// Taking down one of today's supports gives it back.
pub fn Garden.supports_left(self) -> Int {
  if @is_over() { return 0 }
  supports_per_day - @balcony.supports.count((id, _) => id >= @first_id_today)
}

// Why no support can be placed just now, if that's so.
pub fn Garden.obstacle(self) -> Refusal? {
  if @is_over() { return :season_over }
  if @supports_left() <= 0 { return :none_left_today }
  if @balcony.supports.size >= most_supports { :wall_full } else { none }
}

pub fn Garden.place(edit self, support: Support) {
  claim identical(@balcony.vines, old @balcony.vines)
  claim if fails { identical(self, old self) } else { @balcony.gained_only(support, old @balcony) }
  claim identical(self, Garden {
    ..old self,
    balcony: @balcony,
    grows_again_at: @grows_again_at,
    promised_until: @promised_until,
  })

  claim fails
    == (old @is_over()
      or old @supports_left() <= 0
      or (old @balcony.supports).size >= 60
      or support.length() < 12.0)

  claim if succeeds { @supports_left() == old @supports_left() - 1 }

  // A support holds back only the vines whose rings it meets.
  claim every vine in @balcony.vines {
    sweep.current_ring_meets(vine, support, @balcony.supports)
      or @grows_again_at[vine.pot] <= (old @grows_again_at)[vine.pot]
  }

  // A promise is made just as its wait begins, and runs for a day.
  claim every pot in 0..pot_count {
    is_promised = @is_waiting(pot) and not old @is_waiting(pot)
    @promised_until[pot]
      == (if is_promised { @clock + ticks_per_day } else { (old @promised_until)[pot] })
  }

  if @obstacle() is some(refusal) { fail refusal }
  if support.length() < shortest_support { fail Refusal.too_short }
  @balcony.add(support)
  promises.make(edit @grows_again_at, edit @promised_until, support, @balcony, @clock)
}

// The pots whose rings are green for this draft. If it's placed now and nothing is cut, each of
// their tips takes hold within a day.
pub fn Garden.promised_by(self, draft: Support) -> List<Pot> {
  var placed = copy self
  placed.place(draft) catch _ { return [] }
  @balcony.vines
    .filter(vine => placed.is_waiting(vine.pot))
    .filter(vine => sweep.current_ring_meets(vine, draft, @balcony.supports))
    .map(vine => vine.pot)
}

pub fn Garden.is_waiting(self, pot: Pot) -> Bool { @clock < @grows_again_at[pot] }

pub fn Garden.remove(edit self, support_id: Int) {
  claim @balcony.lost_only(support_id, old @balcony)
  claim identical(self, Garden { ..old self, balcony: @balcony, grows_again_at: @grows_again_at })
  claim every pot in 0..pot_count { @grows_again_at[pot] <= (old @grows_again_at)[pot] }

  @balcony.remove(support_id)
  promises.drop_broken(edit @grows_again_at, @balcony, @clock)
}

// Returns false if there's nothing to change.
pub fn Garden.refit(edit self, support_id: Int, material: Material) -> Bool {
  spec before = old @balcony
  spec is_change = before.supports.get(support_id) is some(was) and was.material != material
  spec is_todays = support_id >= old @first_id_today
  spec is_allowed = is_change
    and not old @is_over()
    and (is_todays or old @supports_left() > 0)
    and (material == :cane or not (before.supports[support_id].length().round() > 80.0))
  claim if succeeds { result == is_change } else { is_change }
  claim identical(self, Garden { ..old self, balcony: @balcony, grows_again_at: @grows_again_at })
  claim if succeeds and result {
    is_allowed
      and @balcony.refitted_only(support_id, material, before)
      and @balcony.handed_over_only(support_id, before)
      and @supports_left() == old @supports_left() - (if is_todays { 0 } else { 1 })
  } else {
    identical(self, old self)
  }

  // Nothing else stops a refit, unless a vine is on the support or is waiting for a hold.
  claim if fails and is_allowed {
    any vine in before.vines { vine.is_on(support_id) or @is_waiting(vine.pot) }
  }

  // No vine comes off the support, or loses the hold that it's climbing on from.
  claim if succeeds and result {
    every v, was in before.vines {
      now = @balcony.vines[v]
      if was.is_on(support_id) {
        now.is_on(before.next_support_id) and now.anchor() == was.anchor()
      }
    }
  }

  // No vine begins or ceases to wait, and no wait is drawn out past its promise.
  claim every pot in 0..pot_count {
    @is_waiting(pot) == old @is_waiting(pot)
      and @grows_again_at[pot] <= max((old @grows_again_at)[pot], @promised_until[pot])
  }

  support = @balcony.supports.get(support_id) else return false
  if support.material == material { return false }
  if @obstacle_to_refit(support_id, material) is some(refusal) { fail refusal }

  // It's tried on a copy, which is kept only if no vine and no promise is the worse for it.
  var refitted = copy @balcony
  refitted.refit(support_id, material)
  if @harm_of_refit(support_id, material, refitted) is some(refusal) { fail refusal }
  promises.keep_or_refuse(edit @grows_again_at, @promised_until, refitted, @clock)
  @balcony = refitted
  true
}

// Why this refit isn't allowed, whatever the vines are doing.
fn Garden.obstacle_to_refit(self, support_id: Int, material: Material) -> Refusal? {
  if @is_over() { return :season_over }
  if support_id < @first_id_today and @supports_left() <= 0 { return :none_left_today }
  if @balcony.supports[support_id].is_too_long_for(material) { :too_long } else { none }
}

// The first vine that this refit would put off its support, or whose stem it would let sag.
fn Garden.harm_of_refit(self, support_id: Int, material: Material, refitted: Balcony) -> Refusal? {
  for index, was in @balcony.vines {
    if not was.is_on(support_id) { continue }
    if not was.genes.suits(material) { return :cannot_grip(was.pot) }
    now = refitted.vines[index]
    stays_on = now.is_on(@balcony.next_support_id) and now.anchor() == was.anchor()
    if not stays_on or not posture.will_lie_the_same(was, now) {
      return :would_slip_or_sag(was.pot)
    }
  }

  none
}

pub fn Garden.pour(edit self, pot: Pot) {
  claim identical(self, Garden { ..old self, water: @water })
  claim every other in 0..pot_count {
    @water[other] == (if other == pot { full_pot } else { (old @water)[other] })
  }

  @water[pot] = full_pot
}

// A tick in which the day stands still. Stems move and tips take hold, but nothing grows.
pub fn Garden.sway(edit self) {
  claim @balcony.kept_its_flowers(old @balcony)
  claim @balcony.is_a_tick_after(old @balcony)
  claim every v, was in old @balcony.vines { @balcony.vines[v].joints.size == was.joints.size }
  claim identical(self, Garden { ..old self, balcony: @balcony, clock: @clock })

  @clock += 1
  for index in 0..@balcony.vines.size {
    // Each vine has had one turn or none.
    invariant every v, was in old @balcony.vines {
      if v < index {
        @balcony.vines[v].is_a_tick_after(was)
      } else {
        identical(@balcony.vines[v], was)
      }
    }

    growth.advance(edit @balcony, index, @clock, false)
  }
}

// A tick of the day.
pub fn Garden.grow(edit self) {
  claim @balcony.set_seed_only_in_sun(old @balcony, @shadow)
  claim if calendar.is_daylight(@age) and not old @is_over() {
    @balcony.basked_since(old @balcony, @shadow)
  }

  claim if old @is_over() { identical(self, old self) }
  claim calendar.is_daylight(@age) or @balcony.kept_its_flowers(old @balcony)
  claim @balcony.is_a_tick_after(old @balcony)
  claim @age == min(old @age + 1, calendar.season_end)
  claim identical(@shadow, old @shadow) and identical(@past_years, old @past_years)
  claim identical(@plan, old @plan)

  // Today's supports stay today's until the morning.
  claim calendar.is_morning(@age) or @first_id_today == old @first_id_today

  // A dry vine doesn't grow.
  claim every v, was in old @balcony.vines {
    (old @water)[was.pot] > 0 or @balcony.vines[v].joints.size == was.joints.size
  }

  // Nor does one that's waiting to take hold, and its wait stays as it was.
  claim @grows_again_at == old @grows_again_at
  claim every v, was in old @balcony.vines {
    @clock >= @grows_again_at[was.pot] or @balcony.vines[v].joints.size == was.joints.size
  }

  if @is_over() { return }
  @clock += 1
  @age += 1
  for index in 0..@balcony.vines.size {
    invariant @balcony.kept_its_flowers(old @balcony)
    invariant every v, was in old @balcony.vines {
      if v < index {
        @balcony.vines[v].is_a_tick_after(was)
      } else {
        identical(@balcony.vines[v], was)
      }
    }

    // No vine that's dry or waiting has grown.
    invariant every v, was in old @balcony.vines {
      not @is_held_back(was.pot) or @balcony.vines[v].joints.size == was.joints.size
    }

    grows = @is_due_to_grow(@balcony.vines[index])
    growth.advance(edit @balcony, index, @clock, grows)
  }

  if calendar.is_daylight(@age) { @balcony.shine(@shadow) }
  if calendar.is_morning(@age) { @first_id_today = @balcony.next_support_id }
  for edit water in @water { water = max(water - 1, 0) }
}

pub fn Garden.is_dry(self, pot: Pot) -> Bool { @water[pot] == 0 }

fn Garden.pace(self, vine: Vine) -> Int {
  growth.ticks_per_segment(vine.genes, growth.activity(vine, @balcony.supports))
}

fn Garden.is_held_back(self, pot: Pot) -> Bool { @is_dry(pot) or @is_waiting(pot) }

fn Garden.is_due_to_grow(self, vine: Vine) -> Bool {
  not @is_held_back(vine.pot) and @age % @pace(vine) == 0
}

// How far a vine has come toward its next segment, up to 1. It lets growth be drawn smoothly.
pub fn Garden.growth_progress(self, vine: Vine) -> F64 {
  if @is_held_back(vine.pot) { 1.0 } else { F64(@age % @pace(vine) + 1) / F64(@pace(vine)) }
}

pub fn Garden.has_harvest(self) -> Bool { @is_over() and @seed_count() > 0 }

// The almanac's pages. A harvest has one as soon as its season ends.
pub fn Garden.harvests(self) -> List<PastYear> {
  if not @has_harvest() { return @past_years }
  vines = @balcony.vines.map(vine => PastVine {
    genes: vine.genes,
    seeds: vine.seed_count(),
    is_from_tin: vine.is_from_tin,
  })

  @past_years + [PastYear { vines }]
}

// The sowing that the plan starts as, and the shadow that it will grow under.
fn Garden.unplanned_spring(self) -> (List<Seed>, Shadow) {
  if @seed_count() == 0 {
    again = @balcony.vines.map(vine => Seed {
      pot: vine.pot,
      genes: vine.genes,
      is_from_tin: vine.is_from_tin,
    })

    return (again, @shadow)
  }

  var rng = random.stream(@luck, @year())
  seeds = harvest.next_seeds(@balcony.vines, edit rng)
  (seeds, Shadow.for_year(@year() + 1, edit rng))
}

// What the plan shows, from left to right.
pub fn Garden.planned_seeds(self) -> List<Seed> {
  // Each seed of a harvest has a parent, and no vine gives more than it set, even with its spare.
  claim every seed in result {
    @seed_count() == 0 or seed.is_from_tin or any vine in @balcony.vines {
      seed.parent == vine.pot and harvest.is_child_of(seed.genes, vine)
    }
  }

  claim every vine in @balcony.vines {
    harvest.children_of(vine.pot, result) + @spares().count(spare => spare.parent == vine.pot)
      <= vine.seed_count()
  }

  claim if @seed_count() == 0 and @plan.is_unchanged() {
    result.size == @balcony.vines.size and every vine in @balcony.vines {
      result.has(Seed { pot: vine.pot, genes: vine.genes, is_from_tin: vine.is_from_tin })
    }
  }

  @plan.sowing(@unplanned_spring().0)
}

// This harvest's spares. They have dice of their own, so they change neither the sowing nor the
// shadow.
pub fn Garden.spares(self) -> List<Spare> {
  var rng = random.stream(@luck, -@year())
  harvest.spares(@balcony.vines, @year(), edit rng)
}

pub fn Garden.revise(edit self, move: Move) {
  claim identical(self, Garden { ..old self, plan: @plan })
  claim if fails { identical(self, old self) } else { @is_over() }
  claim identical(@plan.carried, old @plan.carried)
  claim every spare in @plan.tin {
    (old @plan.tin).has(spare) or @plan.carried.has(spare) or (old @spares()).has(spare)
  }

  if not @is_over() { fail Objection.season_not_over }
  @plan.make(move, @spares())
}

// Sows the plan under the same trellis. If there was no harvest, it's the same year over again.
pub fn Garden.replant(edit self) {
  spec ended = old self
  claim if not ended.is_over() { identical(self, ended) }
  claim if ended.is_over() { replanting.begins_a_season(ended, self) }
  claim if ended.is_over() { replanting.moves_on_just_after_a_harvest(ended, self) }
  claim if ended.is_over() { replanting.follows_the_plan(ended, self) }
  claim if ended.is_over() { replanting.takes_no_seed_from_nowhere(ended, self) }
  claim if ended.is_over() { replanting.keeps_the_rest_of_the_tin(ended, self) }
  claim if ended.is_over() { replanting.keeps_the_almanac(ended, self) }

  if not @is_over() { return }
  (seeds, shadow, past_years) = (@planned_seeds(), @unplanned_spring().1, @harvests())
  tin = @plan.tin_after(past_years.size + 1)
  @balcony.sow(seeds)
  self = spring(@luck, @balcony, shadow, past_years, tin)
  prove @balcony.came_from(seeds)
  prove every seed in seeds {
    any vine in @balcony.vines { vine.pot == seed.pot and vine.genes == seed.genes }
  }
}
