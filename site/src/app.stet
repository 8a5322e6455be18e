import ./views/salon { Salon }

view Page() {
  <div class="app light">
    <header class="masthead">
      <h1>"A Guinea Pig’s " <em>"Cowlicks"</em></h1>
    </header>
    <main><Salon/></main>
  </div>
}
