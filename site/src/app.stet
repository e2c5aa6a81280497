import site
import widgets/toasts
import widgets/tooltips
import ./commands { Help }
import ./drawing/diagram { Diagram }
import ./drawing/light { LightSwitches }
import ./panels/box { LensBox }
import ./panels/finder { Finder }
import ./panels/findings { Findings }
import ./panels/inspector { Inspector }
import ./panels/masthead { Masthead }
import ./panels/screen { ScreenPanel }
import ./panels/shelf { Shelf }
import ./panels/tables { LensTable, PositionTable }

// The built page works from any folder, such as one on a school's site.
const config = site.Config { base: "./" }

view Page() {
  <main on.keydown={commands.press(event)}>
    <Masthead/>
    <section class="stage" aria-label="Ray diagram">
      <div class="toolbar screen-only"><Shelf/><LightSwitches/></div>
      <div class="scroller"><Diagram/></div>
      <p class="swipe-hint screen-only">"Swipe the drawing sideways to see the whole rail."</p>
    </section>
    <div class="panels"><Inspector/><Findings/><ScreenPanel/></div>
    <div class="panels screen-only"><Finder/><LensBox/></div>
    <LensTable/>
    <PositionTable/>
    <Help/>
    <toasts.ToastList/>
    <tooltips.Tooltips/>
  </main>
}
