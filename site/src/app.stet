import browser
import icons { Icon }
import widgets/shortcuts { Command }
import widgets/toasts
import widgets/tooltips
import ./school
import ./studio
import ./svg
import ./views/apprentice_sheet { ApprenticeSheet }
import ./views/example_sheet { ExampleSheet }
import ./views/gallery { Gallery }
import ./views/portrait { name_of }
import ./views/tracer { Tracer }

type Shortcut = undo | redo

const commands: List<Command<Shortcut>> = [
  Command { id: Shortcut.undo, label: "Undo", keys: "mod+z" },
  Command { id: Shortcut.redo, label: "Redo", keys: "mod+shift+z" },
]

view Page() {
  var listener = shortcuts.Listener()

  fn press(event: KeyEvent) {
    shortcut = @listener.press(event, commands) else return
    match shortcut {
      :undo => studio.step_back()
      :redo => studio.step_forward()
    }
  }

  <main class="light" on.keydown={press(event)}>
    <header class="masthead">
      <hgroup>
        <h1>"The Overeager Apprentice"</h1>
        <p>"He decorates every line the way you did, slips included."</p>
      </hgroup>
      <Tools/>
    </header>
    <div class="desks">
      <ExampleSheet/>
      <ApprenticeSheet/>
    </div>
    <Tracer/>
    <Gallery/>
    <toasts.ToastList/>
    <tooltips.Tooltips/>
  </main>
}

view Tools() {
  <div class="tools">
    <button
      class="ghost icon small"
      aria-label="Undo"
      data-tip="Undo"
      disabled={not studio.can_undo}
      on.click={studio.step_back()}
    >
      <Icon name={icons.undo_2}/>
    </button>
    <button
      class="ghost icon small"
      aria-label="Redo"
      data-tip="Redo"
      disabled={not studio.can_redo}
      on.click={studio.step_forward()}
    >
      <Icon name={icons.redo_2}/>
    </button>
    <button class="ghost small" on.click={studio.start_over()}>"Start over"</button>
    <button class="small" disabled={school.sheet.all(it => it is none)} on.click={save_sheet()}>
      <Icon name={icons.download}/>"Save his sheet"
    </button>
  </div>
}

fn save_sheet() {
  name = "ornament-by-{name_of(studio.seated).lower_ascii()}.svg"
  Files.download(File([svg.document(school.ink)], name, type: "image/svg+xml"))
}
