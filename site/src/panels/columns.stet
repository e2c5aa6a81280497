// The columns of the page's tables. The order of their rows matters, so none can be sorted.
import extra/data_table { Column }

pub fn words(field: Str, label: Str) -> Column { data_table.column(field, label, sortable: false) }

pub fn figures(field: Str, label: Str) -> Column {
  data_table.column(field, label, sortable: false, numeric: true)
}
