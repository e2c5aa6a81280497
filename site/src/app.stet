import ./drawing/diagram { Diagram }

view Page() {
  <main>
    <header class="masthead">
      <h1>"Thin Lens Bench"</h1>
    </header>
    <section class="stage" aria-label="Ray diagram">
      <div class="scroller"><Diagram/></div>
    </section>
  </main>
}
