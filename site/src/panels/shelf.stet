// The buttons that add parts, and the choice of rail.
import icons { Icon }
import widgets/toasts
import ../rules/bench { Rail }
import ../rules/parts { Shape }
import ../session
import ./placing { place_and_select }

pub view Shelf() {
  <div class="row">
    <AddButton label="Converging lens" shape={:lens(150, 60)}/>
    <AddButton label="Diverging lens" shape={:lens(-150, 60)}/>
    <AddButton label="Opening" shape={:opening(30)}/>
    <AddButton label="Screen" shape={:screen}/>
    <select aria-label="Rail length" value={session.bench.rail} on.change={choose_rail(value)}>
      for rail in Rail.all { <option value={rail.name}>"{rail.label} rail"</option> }
    </select>
  </div>
}

view AddButton(label: Str, shape: Shape) {
  <button
    class="small"
    aria-label="Add {label.lower_ascii()}"
    disabled={session.bench.spare_number(shape.kind()) is none}
    on.click={add(shape)}
  >
    <Icon name={icons.plus}/>
    {label}
  </button>
}

fn add(shape: Shape) {
  place_and_select(shape, (edit bench, place) => bench.add(shape, place))
}

fn choose_rail(rail: Rail) {
  var changed = session.bench
  if changed.set_rail(rail) {
    session.commit(changed)
  } else {
    toasts.show("First slide everything to within {rail.label}.", kind: :warning)
  }
}
