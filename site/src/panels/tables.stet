// The report. Its rows are in the light's order, so no column can be sorted.
import extra/data_table
import ../rules/report
import ../session
import ./columns { figures, words }

pub view LensTable() {
  live columns = [
    words("lens", "Lens"),
    figures("focal", "Focal length"),
    figures("object_distance", "Object distance"),
    figures("image_distance", "Image distance"),
    words("place", "Image"),
    words("nature", "Kind"),
    words("size", "Size"),
    figures("magnification", "Magnification"),
    words("catching", "Could a screen catch it?"),
  ]
  live table = data_table.table(report.lens_rows(session.bench), row => row.lens, @columns)

  <section id="lenses" class="panel">
    <h2>"Lenses and their images"</h2>
    <data_table.Table
      table={@table}
      label="Lenses and their images"
      empty="Add a lens, and its image will be listed here."
    >
      view cell(row, field) {
        if field == "lens" {
          <strong class="tinted tint-{row.number}">{row.lens}</strong>
        } else {
          "{@table.cell_text(row, field)}"
        }
      }
    </data_table.Table>
    <p class="note">
      "In the order that light meets them. Each image is the next lens's object, real distances are "
      "positive, and magnification is from the original object. An image more than 20 m from its "
      "lens is called almost at infinity."
    </p>
  </section>
}

pub view PositionTable() {
  live columns = [
    words("name", "Part"),
    figures("position", "Position"),
    figures("gap", "From the one before"),
    words("details", "What it is"),
    words("beam", "The beam from the object's foot"),
  ]
  live table = data_table.table(report.position_rows(session.bench), row => row.name, @columns)

  <section id="positions" class="panel">
    <h2>"Bench positions"</h2>
    <data_table.Table table={@table} label="Bench positions"/>
  </section>
}
