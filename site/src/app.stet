import widgets/toasts
import ./state/hutch
import ./views/salon { Salon }

view Page() {
  <div class="app light">
    <header class="masthead">
      <h1>"A Guinea Pig’s " <em>"Cowlicks"</em></h1>
      <button class="primary end" on.click={_ = hutch.rest()}>"Next visit"</button>
    </header>
    <main><Salon/></main>
    <toasts.ToastList/>
  </div>
}
