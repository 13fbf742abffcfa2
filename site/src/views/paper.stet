// A sheet to draw on with a mouse, a pen or a finger.
import ../rules/line { Line }
import ../rules/point { Point }
import ../rules/sheet
import ../rules/track
import ../rules/workshop
import ../svg

// A finger only taps, and leaves no line.
pub type Tool = pencil | pen | finger

// A stroke that's still being drawn.
data Gesture { pointer: Int, points: Line, length: F64 = 0.0 }

// A press that travels no further than this is a tap.
const longest_tap = 5.0

// A finger can't draw, so it's allowed to wander further.
const longest_finger_tap = 16.0

// With no `tool`, the sheet is only for looking at.
pub view Paper(
  label: Str,
  tool: Tool?,
  children: view(),
  on.stroke: Line,
  on.tap: Point,
  on.hover: Point?,
  ...svg,
) {
  var gesture: Gesture? = none

  fn press(event: PointerEvent) {
    if tool is none or event.button != 0 or @gesture is not none { return }
    on.hover(none)
    @gesture = Gesture { pointer: event.id, points: [place_of(event)] }
  }

  fn drag(event: PointerEvent) {
    if edit @gesture is some(held) and held.pointer == event.id {
      held.extend(
        place_of(event),
        if tool == :pen { workshop.most_ink } else { workshop.longest_stroke },
      )
    }
  }

  fn lift(event: PointerEvent) {
    drag(event)
    held = @gesture else return
    if held.pointer != event.id { return }
    @gesture = none
    if held.length <= (if tool == :finger { longest_finger_tap } else { longest_tap }) {
      on.tap(held.points[0])
    } else if tool != :finger {
      on.stroke(held.points)
    }
  }

  // Escape drops the stroke, and so does leaving the window, where the release would be missed.
  task drop_on_escape {
    run while @gesture is not none

    await Window.wait_for_key("Escape")
    @gesture = none
  }

  // An Undo can swap the pen for the pencil in the middle of a stroke.
  task drop_with_the_tool {
    restart on tool

    @gesture = none
  }

  task drop_on_leaving {
    run while @gesture is not none

    await Window.wait_for(["blur"])
    @gesture = none
  }

  <svg
    class="paper"
    class.drawable={tool == :pencil or tool == :pen}
    class.pickable={tool == :finger}
    viewBox="0 0 {sheet.width} {sheet.height}"
    role="img"
    aria-label={label}
    on.pointerdown={press(event)}
    on.pointermove={if @gesture is none { on.hover(place_of(event)) } else { drag(event) }}
    on.pointerleave={if not event.touch { on.hover(none) }}
    on.pointerup={lift(event)}
    on.pointercancel={if @gesture?.pointer == event.id { @gesture = none }}
    ...
  >
    children()
    if @gesture is some(held) and tool != :finger {
      <path
        class={if tool == :pen { "wet ink" } else { "wet pencil" }}
        d={svg.path([held.points])}
      />
      if tool == :pencil and track.would_close(held.points) {
        <circle
          class="closing"
          cx={held.points[0].x}
          cy={held.points[0].y}
          r={track.closing_distance}
        />
      }
    }
  </svg>
}

// Half the room that a line of advice is given, which allows for the widest of the page's fonts.
const half_a_prompt = Point(110.0, 18.0)

// A line of advice, on a part of the sheet that's clear of these lines.
pub view Prompt(text: Str, lines: [Line]) {
  if sheet.clear_place(lines, half_a_prompt) is some(place) {
    <text class="prompt" x={place.x} y={place.y}>{text}</text>
  }
}

fn place_of(event: PointerEvent) -> Point {
  sheet.kept_on(Point(event.x, event.y).times(sheet.width / max(event.width, 1.0)))
}

fn Gesture.extend(edit self, place: Point, longest: F64) {
  step = place.distance(@points[@points.size - 1])
  if step < 1.0 or @length + step > longest { return }
  @points.push(place)
  @length += step
}
