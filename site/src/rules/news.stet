// The moments that are worth a sparkle and a sound. They're found by comparing two glances at the
// garden, so the rules needn't report them.
import ./garden { Garden }
import ./point { Point }
import ./wall

pub type Kind = caught | seeded | watered
pub data News { kind: Kind, at: Point }

// What one vine held and had, when it was last looked at. `seeded` has the indexes of joints.
pub type Glance { held_id: Int?, anchor: Int, seeded: List<Int>, water: Int }

pub fn glance(garden: Garden) -> List<Glance> {
  garden.balcony.vines.map(vine => Glance {
    held_id: vine.joints[vine.anchor()].hold?.support_id,
    anchor: vine.anchor(),
    seeded: List.filled_by(vine.joints.size, i => Int(i)).filter(i => vine.joints[i].has_seed()),
    water: garden.water[vine.pot],
  })
}

// The glances have to be at these same vines.
pub fn since(before: [Glance], garden: Garden) -> List<News> {
  var found = List<News>()
  for i, now in glance(garden) {
    vine = garden.balcony.vines[i]
    if now.anchor > before[i].anchor and now.held_id != before[i].held_id {
      found.push(News { kind: :caught, at: vine.joints[now.anchor].at })
    }

    for joint in now.seeded.filter(joint => not before[i].seeded.has(joint)) {
      found.push(News { kind: :seeded, at: vine.joints[joint].at })
    }

    if now.water > before[i].water {
      found.push(News { kind: :watered, at: wall.root_of(vine.pot) })
    }
  }

  found
}
