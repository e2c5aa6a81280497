// The lenses that are off the rail.
import fields { Fields }
import icons { Icon }
import extra/data_table
import ../rules/parts { Lens, Part }
import ../rules/units { cm }
import ../session
import ./columns { figures, words }
import ./placing { place_and_select }

data Row { name: Text, focal: Text, diameter: Text, number: Int }

Row is Fields

pub view LensBox() {
  // This stays the same during a drag, so the table isn't made again.
  live boxed = session.bench.box
  live columns = [
    words("name", "Lens"),
    figures("focal", "Focal length"),
    figures("diameter", "Diameter"),
    data_table.actions_column("Put back or remove", width: 150),
  ]
  live table = data_table.table(@boxed.map(row_for), row => row.name, @columns)

  <section id="box" class="panel" tabindex="-1">
    <h2>"The box"</h2>
    if @boxed.is_empty() {
      <p class="note">"It's empty. Select a lens, and press “Put in the box” to keep it here."</p>
    } else {
      <data_table.Table table={@table} label="Lenses in the box" class="in-pane">
        view cell(row, field) {
          match field {
            "name" => <strong class="tinted tint-{row.number}">{row.name}</strong>
            "actions" => if @boxed.first_where(it => it.number == row.number) is some(lens) {
              <Actions lens={lens}/>
            }
            else => "{@table.cell_text(row, field)}"
          }
        }
      </data_table.Table>
    }
  </section>
}

fn row_for(lens: Lens) -> Row {
  Row {
    name: lens.id().name(),
    focal: cm(lens.focal),
    diameter: cm(lens.diameter),
    number: lens.number,
  }
}

view Actions(lens: Lens) {
  live name = lens.id().name()

  <div class="row">
    <button class="small" aria-label="Put back {@name}" on.click={put_back(lens)}>
      "Put back"
    </button>
    <button
      class="small icon ghost"
      aria-label="Remove {@name} from the box"
      data-tip="Remove {@name}"
      on.click={remove(lens)}
    >
      <Icon name={icons.trash_2}/>
    </button>
  </div>
}

// The button that's shown with a selected lens's settings.
pub view PutInBox(lens: Part) {
  <button class="small ghost" on.click={put_in_box(lens)}>
    <Icon name={icons.archive}/>
    "Put in the box"
  </button>
}

fn put_in_box(lens: Part) {
  var changed = session.bench
  changed.put_in_box(lens.id())
  session.commit(changed)
}

fn put_back(lens: Lens) {
  place_and_select(:lens(lens.focal, lens.diameter), (edit bench, place) => {
    if bench.put_back(lens, place) { lens.id() } else { none }
  })
}

fn remove(lens: Lens) {
  var changed = session.bench
  changed.remove_from_box(lens)
  session.commit(changed)
}
