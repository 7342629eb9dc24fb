// What the page hands to the operator and the cast. A printout has all five sheets.
import fields { Fields }
import extra/data_table { Column, column }
import widgets/tabs
import ../editor
import ../playback
import ../printing
import ../sheet_rows
import ../words

table Sheet | title: Str {
  cues      | "Operator cues"
  walks     | "Walking speeds"
  steps     | "Steps across edges"
  doorways  | "Doorways"
  contacts  | "Collisions"
}

pub view Sheets() {
  var shown = Sheet.cues

  <section class="sheets panel" aria-label="Sheets">
    <tabs.Tabs
      id="sheets"
      aria-label="Sheets"
      items={Sheet.all}
      selected={@shown}
      on.select={@shown = value}
    >
      view label(sheet) { {sheet.title} }
    </tabs.Tabs>
    <tabs.Panel id="sheets">
      for sheet in Sheet.all {
        <div class="sheet sheet-{sheet.name}" class.print-only={sheet != @shown}>
          <h2 class="print-only">{sheet.title}</h2>
          match sheet {
            :cues => <Cues/>
            :walks => <Walks/>
            :steps => <Steps/>
            :doorways => <Doorways/>
            :contacts => <Contacts/>
          }
        </div>
      }
    </tabs.Panel>
  </section>
}

fn unsorted(columns: [(Str, Str)]) -> List<Column> {
  columns.map(((field, label)) => {
    cell_class: HtmlName? = if field is "turn" | "facing" { "wrap" } else { none }
    column(field, label, sortable: false, cell_class: cell_class)
  })
}

// The screen gets only the rows that are in view. Left to itself, a table does that on paper too,
// where none may be in view, so a printout is given them all.
view SheetTable<T: Fields + Owned + Copy>(
  table: data_table.table<T>,
  label: Str,
  empty: Str = "",
  cell: view(T, Text),
  ...div,
) {
  <data_table.Table table={table} label={label} empty={empty} class="rows" ...>
    view body() {
      if printing.is_printing {
        for i, row in table.page key row.id {
          <data_table.TableRow table={table} index={i} row={row} cell={cell}/>
        }
      } else {
        <data_table.Rows table={table}>
          view row(i, row) {
            <data_table.TableRow table={table} index={i} row={row} cell={cell}/>
          }
        </data_table.Rows>
      }
    }
  </data_table.Table>
}

view Cues() {
  live columns = unsorted([
    ("cue", "Cue"), ("tick", "Go"), ("floor", "Floor"), ("turn", "Turn"), ("build", "Build over"),
    ("top", "To"), ("slow", "Slow from"), ("stop", "Stop at"), ("notch", "Notch at"),
  ])
  live rows = editor.calls.map(call => sheet_rows.cue_row(call, editor.revolve))
  live table = data_table.table(@rows, row => row.cue, @columns, is_paged: false)

  <p class="note">
    "Directions are as seen from above. Each floor's notch starts at the front, and its bearing goes clockwise from there. Count the circles, since the notch can't show them."
  </p>
  <SheetTable
    table={@table}
    label="The operator's cues"
    empty="Nothing turns yet. Add a turn on the timeline."
  >
    view cell(row, field) {
      if field == "tick" { <TimeLink tick={row.tick}/> } else { {@table.cell_text(row, field)} }
    }
  </SheetTable>
}

view Walks() {
  live columns = [column("tick", "From"), column("actor", "Actor", cell_class: "names")]
    + unsorted([
      ("move", "Move"), ("floor", "On the"), ("facing", "Facing"), ("distance", "Covers"),
      ("average", "Average"), ("top", "Fastest"), ("gait", "Pace"),
    ])
  live rows = sheet_rows.walk_rows(editor.blockings)
  live table = data_table.table(@rows, row => row.id, @columns, is_paged: false)

  <p class="note">
    "These are speeds over the floor underfoot, so they can be paced out in any room. Left and right are the actors' own, as they face the audience."
  </p>
  <SheetTable
    table={@table}
    label="The actors' speeds"
    empty="Nobody moves yet. Give an actor a walk or a hold."
  >
    view cell(row, field) {
      match field {
        "tick" => <TimeLink tick={row.tick}/>
        "gait" => <span
          class="badge"
          class.warning={row.gait == :run}
          class.danger={row.gait == :impossible}
        >
          {row.gait.label}
        </span>
        else => "{@table.cell_text(row, field)}"
      }
    }
  </SheetTable>
}

view Steps() {
  live columns = [column("tick", "At"), column("actor", "Actor", cell_class: "names")]
    + unsorted([("step", "Step"), ("speed", "Edge speed"), ("is_flagged", "Flag")])
  live rows = sheet_rows.step_rows(editor.blockings)
  live table = data_table.table(@rows, row => row.id, @columns, is_paged: false)

  <p class="note">
    "An edge's speed is how fast its two sides slide past each other. A step takes about half a second, so it's given its edge's fastest from a quarter of a second before it crosses until a quarter of a second after. The limit is {words.edge_speed(editor.limit)}."
  </p>
  <SheetTable
    table={@table}
    label="The steps between floors"
    empty="Nobody steps from one floor to another."
  >
    view cell(row, field) {
      match field {
        "tick" => <TimeLink tick={row.tick}/>
        "is_flagged" if row.is_flagged => <span class="badge danger">"Over the limit"</span>
        "is_flagged" => <span class="muted">"Within the limit"</span>
        else => "{@table.cell_text(row, field)}"
      }
    }
  </SheetTable>
  if not editor.warnings.is_empty() { <Warnings/> }
}

view Warnings() {
  live columns = [column("tick", "From")]
    + unsorted([("until", "Until")])
    + [column("actor", "Actor", cell_class: "names")]
    + unsorted([("edge", "Standing at"), ("speed", "Fastest edge speed")])
  live rows = editor.warnings.map(warning => sheet_rows.warning_row(warning, editor.actors))
  live table = data_table.table(@rows, row => row.id, @columns, is_paged: false)

  <h3 class="warning">"Standing on a moving edge"</h3>
  <p class="note">
    "In each of these spells, someone stands or holds 0.15 m or less from an edge that's over the limit. They aren't steps, so “Find a clear start” doesn't clear them."
  </p>
  <SheetTable table={@table} label="The warnings about standing" class="standing">
    view cell(row, field) {
      if field == "tick" { <TimeLink tick={row.tick}/> } else { {@table.cell_text(row, field)} }
    }
  </SheetTable>
}

view Doorways() {
  live columns = [column("tick", "Best at"), column("pair", "In line", cell_class: "wrap names")]
    + unsorted([("opens", "From"), ("closes", "Until"), ("lasts", "For")])
  live rows = sheet_rows.doorway_rows(editor.line_ups, editor.scenery)
  live table = data_table.table(@rows, row => row.id, @columns, is_paged: false)

  <p class="note">
    "Doorways on different floors are in line while a path 0.5 m wide, running straight out from the center, fits through both."
  </p>
  <SheetTable
    table={@table}
    label="The doorways that line up"
    empty="No doorways line up. Put one on the disk or the ring, and turn it."
  >
    view cell(row, field) {
      if field == "tick" { <TimeLink tick={row.tick}/> } else { {@table.cell_text(row, field)} }
    }
  </SheetTable>
}

view Contacts() {
  live columns = [column("tick", "From")]
    + unsorted([("until", "Until")])
    + [column("actor", "Who", cell_class: "names"), column("other", "With", cell_class: "names")]
    + unsorted([("is_meant", "Contact")])
  live rows = sheet_rows.contact_rows(editor.all_contacts, editor.actors, editor.scenery)
  live table = data_table.table(@rows, row => row.id, @columns, is_paged: false)

  <p class="note">
    "An actor is a circle 0.5 m across, and is in contact with whatever they overlap by more than 5 mm. A contact with a bench or another actor is meant if it's under way where “Sits or embraces here” is ticked."
  </p>
  <SheetTable
    table={@table}
    label="The actors' contacts"
    empty="Nobody touches the scenery or anyone else."
  >
    view cell(row, field) {
      match field {
        "tick" => <TimeLink tick={row.tick}/>
        "is_meant" if row.is_meant => <span class="muted">"Meant"</span>
        "is_meant" => <span class="badge danger">"Collision"</span>
        else => "{@table.cell_text(row, field)}"
      }
    }
  </SheetTable>
}

// A time that takes the previews to that moment.
view TimeLink(tick: Int) {
  fn show() {
    playback.pause()
    playback.seek(tick)
    Window.scroll_into_view("previews")
  }

  <button class="link" aria-label="Show {words.clock(tick)}" on.click={show()}>
    {words.clock(tick)}
  </button>
}
