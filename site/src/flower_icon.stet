// A family's flower, with the same petals that the canvas gives it.
import ./picture/looks
import ./rules/genes { Family }

pub view FlowerIcon(family: Family) {
  <svg viewBox="-6.5 -6.5 13 13" width="30" height="30" role="img" aria-label={family.label}>
    <circle r="6.5" fill="#cfe2b8"/>
    for i, angle in looks.petal_angles(family) key i {
      <path
        d={looks.petal_outline(family)}
        transform="rotate({180.0 + angle})"
        fill={looks.petal_color(family)}
      />
    }
    <circle r="1.7" fill={looks.heart_color(family)}/>
    <circle r="0.7" fill="#e8b923"/>
  </svg>
}
