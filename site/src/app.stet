import widgets/toasts
import widgets/tooltips
import ./commands { Help }
import ./drawing/diagram { Diagram }
import ./drawing/light { LightSwitches }
import ./panels/findings { Findings }
import ./panels/inspector { Inspector }
import ./panels/masthead { Masthead }
import ./panels/screen { ScreenPanel }
import ./panels/shelf { Shelf }
import ./panels/tables { LensTable, PositionTable }

view Page() {
  <main on.keydown={commands.press(event)}>
    <Masthead/>
    <section class="stage" aria-label="Ray diagram">
      <div class="toolbar"><Shelf/><LightSwitches/></div>
      <div class="scroller"><Diagram/></div>
    </section>
    <div class="panels"><Inspector/><Findings/><ScreenPanel/></div>
    <LensTable/>
    <PositionTable/>
    <Help/>
    <toasts.ToastList/>
    <tooltips.Tooltips/>
  </main>
}
