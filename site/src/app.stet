import widgets/toasts
import ./drawing/diagram { Diagram }
import ./drawing/light { LightSwitches }
import ./panels/findings { Findings }
import ./panels/inspector { Inspector }
import ./panels/screen { ScreenPanel }
import ./panels/shelf { Shelf }
import ./panels/tables { LensTable, PositionTable }
import ./session

view Page() {
  <main on.keydown.escape={session.drop_draft()}>
    <header class="masthead">
      <h1>"Thin Lens Bench"</h1>
    </header>
    <section class="stage" aria-label="Ray diagram">
      <div class="toolbar"><Shelf/><LightSwitches/></div>
      <div class="scroller"><Diagram/></div>
    </section>
    <div class="panels"><Inspector/><Findings/><ScreenPanel/></div>
    <LensTable/>
    <PositionTable/>
    <toasts.ToastList/>
  </main>
}
