// The whole drawing, from back to front.
import ../rules/frame
import ../session
import ./hardware { ObjectBody, PartBody, Ruler }
import ./labels { RailLabels }

pub view Diagram() {
  <svg id="bench" viewBox="0 0 {frame.width} {frame.height}" role="group" aria-label="The bench">
    <path class="axis" d="M0 {frame.axis_y}H{frame.width}"/>
    <Ruler/>
    <RailLabels/>
    <ObjectBody object={session.bench.object}/>
    for part in session.bench.parts key part.name() { <PartBody part={part}/> }
  </svg>
}
