import ./drawing/diagram { Diagram }
import ./drawing/light { LightSwitches }
import ./panels/tables { LensTable, PositionTable }
import ./session

view Page() {
  <main on.keydown.escape={session.drop_draft()}>
    <header class="masthead">
      <h1>"Thin Lens Bench"</h1>
    </header>
    <section class="stage" aria-label="Ray diagram">
      <div class="toolbar"><LightSwitches/></div>
      <div class="scroller"><Diagram/></div>
    </section>
    <LensTable/>
    <PositionTable/>
  </main>
}
