// The table that each sheet is drawn with.
import fields { Fields }
import extra/data_table { Column, column }
import ../playback
import ../printing
import ../words

// A column shows the row's field of that name. The class "wrap" lets its words take several lines,
// and "names" lets a long name break on paper.
pub fn sortable(field: Str, label: Str, cell_class: HtmlName? = none) -> Column {
  column(field, label, cell_class: cell_class)
}

pub fn unsortable(field: Str, label: Str, cell_class: HtmlName? = none) -> Column {
  column(field, label, sortable: false, cell_class: cell_class)
}

// Each row has a field "tick", which is drawn as a link to that time. `verdict` draws the column of
// `verdict_field`, if there is one, and the rest are plain text.
pub view SheetTable<T: Fields + Owned + Copy>(
  label: Str,
  empty: Str = "",
  columns: [Column],
  rows: List<T>,
  id_of: fn(T) -> Text,
  tick_of: fn(T) -> Int,
  verdict_field: Str = "",
  verdict: view(T) = view(_) {},
  ...div,
) {
  live table = data_table.table(rows, id_of, columns, is_paged: false)

  <WholeOnPaper table={@table} label={label} empty={empty} ...>
    view cell(row, field) {
      match field {
        "tick" => <TimeLink tick={tick_of(row)}/>
        _ if field == verdict_field => verdict(row)
        else => "{@table.cell_text(row, field)}"
      }
    }
  </WholeOnPaper>
}

// The screen gets only the rows that are in view. Left to itself, a table does that on paper too,
// where none may be in view, so a printout is given them all.
view WholeOnPaper<T: Fields + Owned + Copy>(
  table: data_table.table<T>,
  label: Str,
  empty: Str,
  cell: view(T, Text),
  ...div,
) {
  <data_table.Table table={table} label={label} empty={empty} class="rows" ...>
    view body() {
      if printing.is_printing {
        for i, row in table.page key row.id {
          <data_table.TableRow table={table} index={i} row={row} cell={cell}/>
        }
      } else {
        <data_table.Rows table={table}>
          view row(i, row) {
            <data_table.TableRow table={table} index={i} row={row} cell={cell}/>
          }
        </data_table.Rows>
      }
    }
  </data_table.Table>
}

// A time that takes the previews to that moment.
view TimeLink(tick: Int) {
  fn show() {
    playback.pause_at(tick)
    Window.scroll_into_view("previews")
  }

  <button class="link" aria-label="Show {words.clock(tick)}" on.click={show()}>
    {words.clock(tick)}
  </button>
}
