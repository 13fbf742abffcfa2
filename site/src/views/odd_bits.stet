// Shows the odd bits on an example, and takes the master's verdicts on them.
import icons { Icon }
import ../judging
import ../rules/verdict { Standing }
import ../studio
import ../svg

pub view OddBitsSwitch() {
  <label class="odd-bits-switch">
    <input
      type="checkbox"
      role="switch"
      checked={judging.is_on}
      on.change={judging.switch(checked)}
    />
    "Show odd bits"
  </label>
}

// Inherited praise looks like any other.
table look_of(standing: Standing) -> Literal {
  :unjudged              => "unjudged"
  :inherited or :praised => "praised"
  :scolded               => "scolded"
}

view Emblem(standing: Standing, ...svg) {
  if standing != :unjudged {
    <Icon name={if standing == :scolded { icons.x } else { icons.star }} .../>
  }
}

// These go on the example's sheet, under its ink.
pub view Outlines() {
  if judging.ordinary is some(bit) { <path class="halo" d={svg.path([bit.outline.line()])}/> }
  for i, bit in judging.bits key i {
    place = judging.tags[i]
    <g class="odd-bit {look_of(bit.standing)}" class.picked={judging.picked == i}>
      if judging.picked == i { <path class="halo" d={svg.path([bit.outline.line()])}/> }
      <path class="outline" d={svg.path([bit.outline.line()])}/>
      <g transform="translate({place.x} {place.y})">
        <g class="tag">
          if bit.standing == :unjudged {
            <circle r="11"/>
            <text>"{i + 1}"</text>
          } else {
            <rect x="-16" y="-11" width="32" height="22" rx="5"/>
            <text x="-6">"{i + 1}"</text>
            <Emblem class="emblem" standing={bit.standing} x="1" y="-6.5" width="13" height="13"/>
          }
        </g>
      </g>
    </g>
  }
}

// This goes under the sheet. Its numbers let a keyboard pick an outline.
pub view Bench() {
  live standing = judging.picked.map(i => judging.bits[i].standing)

  fn take_back() {
    judging.take_back()

    // This button is about to be disabled.
    Window.focus("praise")
  }

  if judging.is_on and studio.example is not none {
    <div class="bench">
      <div class="numbers" role="group" aria-label="Odd bits">
        for i, bit in judging.bits key i {
          <button
            class="small {look_of(bit.standing)}"
            aria-label="Odd bit {i + 1}, {look_of(bit.standing)}"
            aria-pressed={judging.picked == i}
            on.click={judging.pick(bit)}
          >
            "{i + 1}"<Emblem class="emblem" standing={bit.standing}/>
          </button>
        }
        <span>{advice(judging.ordinary is not none, judging.bits.is_empty(), @standing)}</span>
      </div>
      <div class="verdicts" role="group" aria-label="Your verdict">
        <button
          id="praise"
          class="small"
          disabled={@standing is none and judging.ordinary is none}
          on.click={if @standing != :praised { judging.judge(:praise) }}
        >
          <Icon name={icons.star}/>"Praise"
        </button>
        <button
          class="small"
          disabled={@standing is none}
          on.click={if @standing != :scolded { judging.judge(:scolding) }}
        >
          <Icon name={icons.x}/>"Scold"
        </button>
        <button
          class="ghost small"
          disabled={@standing != :praised and @standing != :scolded}
          on.click={take_back()}
        >
          "Take back"
        </button>
      </div>
    </div>
  }
}

table advice(is_ordinary: Bool, has_no_bits: Bool, picked: Standing?) -> Str {
  true | _     | _                => "You've picked ordinary ink."
  _    | true  | none             => "No odd bits. Tap any ink."
  _    | false | none             => "Pick one, or tap any ink."
  _    | _     | some(:unjudged)  => "Not judged."
  _    | _     | some(:inherited) => "Inherited praise."
  _    | _     | some(:praised)   => "Praised."
  _    | _     | some(:scolded)   => "Scolded."
}
