import icons { Icon }
import widgets/toasts
import ./state/visits
import ./views/salon { Salon }
import ./views/visit { Signatures, VisitReport }

view Page() {
  <div class="app light">
    <header class="masthead">
      <h1>"A Guinea Pig’s " <em>"Cowlicks"</em></h1>
      <div class="row end">
        <Signatures/>
        <button class="primary" on.click={visits.open_door()}>
          <Icon name={icons.door_open}/>
          "Next visit"
        </button>
      </div>
    </header>
    <main><Salon/></main>
    if visits.report is some(report) { <VisitReport report={report}/> }
    <toasts.ToastList/>
  </div>
}
