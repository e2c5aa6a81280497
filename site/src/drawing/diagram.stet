// The whole drawing, from back to front.
import browser
import ../dragging
import ../rules/frame
import ../session
import ./handles { Handles }
import ./hardware { ObjectBody, PartBody, Ruler }
import ./image_marks { ImageFigures, ImageLabels }
import ./labels { RailLabels }
import ./light { Light }

pub view Diagram() {
  <svg
    id="bench"
    viewBox="0 0 {frame.width} {frame.height}"
    tabindex="-1"
    role="group"
    aria-label="The bench"
    on.mount={dragging.attach(element)}
    on.pointermove={dragging.move(event)}
    on.pointerup={dragging.release(event)}
    on.pointercancel={dragging.cancel(event)}
    // A held pointer only leaves if its handle has gone, and then its release won't be heard.
    on.pointerleave={dragging.cancel(event)}
  >
    <path class="axis" d="M0 {frame.axis_y}H{frame.width}"/>
    <clipPath id="field">
      <rect y={frame.top} width={frame.width} height={frame.bottom - frame.top}/>
    </clipPath>
    <g clip-path="url(#field)"><Light/></g>
    <Ruler/>
    <RailLabels/>
    <ImageLabels/>
    <ObjectBody object={session.bench.object}/>
    for part in session.bench.parts key part.name() { <PartBody part={part}/> }
    <g clip-path="url(#field)" pointer-events="none"><ImageFigures/></g>
    <Handles/>
  </svg>
}
