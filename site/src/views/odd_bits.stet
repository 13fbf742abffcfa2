// Shows the odd bits on an example.
import ../judging
import ../rules/outline
import ../svg

pub view OddBitsSwitch() {
  <label class="odd-bits-switch">
    <input
      type="checkbox"
      role="switch"
      checked={judging.is_on}
      on.change={judging.switch(checked)}
    />
    "Show odd bits"
  </label>
}

// These go on the example's sheet, under its ink.
pub view Outlines() {
  for i, bit in judging.bits key i {
    place = judging.tags[i]
    <g class="odd-bit">
      <path class="outline" d={svg.path([bit.outline.line()])}/>
      <g class="tag" transform="translate({place.x} {place.y})">
        <circle r={outline.tag_radius - 2.0}/>
        <text>"{i + 1}"</text>
      </g>
    </g>
  }
}
