// The rows that the plan, the tin and the spares are all made of.
import ./flower_icon { FlowerIcon }
import ./rules/genes { Genes }
import ./wording

// If a move takes away the button that made it, the list gets the focus.
pub view SeedList(children: view(), ...ul) {<ul class="seed-list" tabindex="-1" ...>children()</ul>}

// With no genes, it's an empty pot. `control` goes beside the title, and the children below.
pub view SeedRow(title: Str, genes: Genes?, control: view(), children: view()) {
  <li tabindex="-1" class.vacant={genes is none}>
    if genes is some(shown) { <FlowerIcon family={shown.family}/> }
    <div class="top">
      <h4>{title}</h4>
      control()
    </div>
    if genes is some(shown) { <p class="genes">{wording.traits(shown)}</p> }
    <div class="notes">children()</div>
  </li>
}
