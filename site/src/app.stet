import ./drawing/diagram { Diagram }
import ./drawing/light { LightSwitches }
import ./panels/tables { LensTable, PositionTable }

view Page() {
  <main>
    <header class="masthead">
      <h1>"Thin Lens Bench"</h1>
    </header>
    <section class="stage" aria-label="Ray diagram">
      <div class="toolbar"><LightSwitches/></div>
      <div class="scroller"><Diagram/></div>
    </section>
    <LensTable/>
    <PositionTable/>
  </main>
}
