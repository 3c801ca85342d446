import widgets/toasts { ToastList }
import widgets/tooltips { Tooltips }
import ./examples { Example }
import ./state
import ./views/assumptions { Assumptions }
import ./views/faster_links { FasterLinks }
import ./views/inputs { Inputs }
import ./views/ladder_panel { LadderPanel }
import ./views/savings { Savings }
import ./views/share_button { ShareButton }
import ./views/summary { Summary }

view Page() {
  <div class="page">
    <header class="masthead">
      <div class="title"><h1>"Why downloads take longer"</h1><ShareButton/></div>
      <p>"A link twice as fast doesn't halve every download. See where the time really goes."</p>
      <Examples/>
    </header>
    <main class="workbench">
      <Inputs/>
      <div class="results" class.stale={state.has_mistake}>
        if state.has_mistake {
          <p class="alert warning" role="alert">
            "A field has a mistake, so these results are for the last numbers that worked."
          </p>
        }
        <Summary transfer={state.transfer}/>
        <LadderPanel/>
        <FasterLinks transfer={state.transfer}/>
        <Savings/>
        <Assumptions/>
      </div>
    </main>
    <Tooltips/>
    <ToastList/>
  </div>
}

view Examples() {
  <div class="examples" role="group" aria-label="Examples">
    for example in Example.all {
      <button
        aria-pressed={state.form.setup() == example.setup()}
        on.click={state.load(example.setup())}
      >
        {example.label}
      </button>
    }
  </div>
}
