import widgets/toasts
import ./views/apprentice_sheet { ApprenticeSheet }
import ./views/example_sheet { ExampleSheet }
import ./views/gallery { Gallery }
import ./views/tracer { Tracer }

view Page() {
  <main class="light">
    <header class="masthead">
      <hgroup>
        <h1>"The Overeager Apprentice"</h1>
        <p>
          "Show him one decorated line, and he'll decorate everything that way, slips included."
        </p>
      </hgroup>
    </header>
    <div class="desks">
      <ExampleSheet/>
      <ApprenticeSheet/>
    </div>
    <Tracer/>
    <Gallery/>
    <toasts.ToastList/>
  </main>
}
