// What the page hands to the operator and the cast. A printout has all five sheets.
import widgets/tabs
import ../editor
import ../sheet_rows
import ../words
import ./sheet_table { SheetTable, sortable, unsortable }

table Sheet | title: Str {
  cues      | "Operator cues"
  walks     | "Walking speeds"
  steps     | "Steps across edges"
  doorways  | "Doorways"
  contacts  | "Collisions"
}

pub view Sheets() {
  var shown = Sheet.cues

  <section class="sheets panel" aria-label="Sheets">
    <tabs.Tabs
      id="sheets"
      aria-label="Sheets"
      items={Sheet.all}
      selected={@shown}
      on.select={@shown = value}
    >
      view label(sheet) { {sheet.title} }
    </tabs.Tabs>
    <tabs.Panel id="sheets">
      for sheet in Sheet.all {
        <div class="sheet sheet-{sheet.name}" class.print-only={sheet != @shown}>
          <h2 class="print-only">{sheet.title}</h2>
          match sheet {
            :cues => <Cues/>
            :walks => <Walks/>
            :steps => <Steps/>
            :doorways => <Doorways/>
            :contacts => <Contacts/>
          }
        </div>
      }
    </tabs.Panel>
  </section>
}

view Cues() {
  live columns = [
    unsortable("cue", "Cue"),
    unsortable("tick", "Go"),
    unsortable("floor", "Floor"),
    unsortable("turn", "Turn", cell_class: "wrap"),
    unsortable("build", "Build over"),
    unsortable("top", "To"),
    unsortable("slow", "Slow from"),
    unsortable("stop", "Stop at"),
    unsortable("notch", "Notch at"),
  ]
  live rows = editor.calls.map(call => sheet_rows.cue_row(call, editor.revolve))

  <p class="note">
    "Directions are as seen from above. Each floor's notch starts at the front, and its bearing goes clockwise from there. Count the circles, since the notch can't show them."
  </p>
  <SheetTable
    label="The operator's cues"
    empty="Nothing turns yet. Add a turn on the timeline."
    columns={@columns}
    rows={@rows}
    id_of={row => row.cue}
    tick_of={row => row.tick}
  />
}

view Walks() {
  live columns = [
    sortable("tick", "From"),
    sortable("actor", "Actor", cell_class: "names"),
    unsortable("move", "Move"),
    unsortable("floor", "On the"),
    unsortable("facing", "Facing", cell_class: "wrap"),
    unsortable("distance", "Covers"),
    unsortable("average", "Average"),
    unsortable("top", "Fastest"),
    unsortable("gait", "Pace"),
  ]
  live rows = sheet_rows.walk_rows(editor.blockings)

  <p class="note">
    "These are speeds over the floor underfoot, so they can be paced out in any room. Left and right are the actors' own, as they face the audience."
  </p>
  <SheetTable
    label="The actors' speeds"
    empty="Nobody moves yet. Give an actor a walk or a hold."
    columns={@columns}
    rows={@rows}
    id_of={row => row.id}
    tick_of={row => row.tick}
    verdict_field="gait"
  >
    view verdict(row) {
      <span class="badge" class.warning={row.gait == :run} class.danger={row.gait == :impossible}>
        {row.gait.label}
      </span>
    }
  </SheetTable>
}

view Steps() {
  live columns = [
    sortable("tick", "At"),
    sortable("actor", "Actor", cell_class: "names"),
    unsortable("step", "Step"),
    unsortable("speed", "Edge speed"),
    unsortable("is_flagged", "Flag"),
  ]
  live rows = sheet_rows.step_rows(editor.blockings)

  <p class="note">
    "An edge's speed is how fast its two sides slide past each other. A step takes about half a second, so it's given its edge's fastest from a quarter of a second before it crosses until a quarter of a second after. The limit is {words.edge_speed(editor.limit)}."
  </p>
  <SheetTable
    label="The steps between floors"
    empty="Nobody steps from one floor to another."
    columns={@columns}
    rows={@rows}
    id_of={row => row.id}
    tick_of={row => row.tick}
    verdict_field="is_flagged"
  >
    view verdict(row) {
      if row.is_flagged {
        <span class="badge danger">"Over the limit"</span>
      } else {
        <span class="muted">"Within the limit"</span>
      }
    }
  </SheetTable>
  if not editor.warnings.is_empty() { <Warnings/> }
}

view Warnings() {
  live columns = [
    sortable("tick", "From"),
    unsortable("until", "Until"),
    sortable("actor", "Actor", cell_class: "names"),
    unsortable("edge", "Standing at"),
    unsortable("speed", "Fastest edge speed"),
  ]
  live rows = editor.warnings.map(warning => sheet_rows.warning_row(warning, editor.actors))

  <h3 class="warning">"Standing on a moving edge"</h3>
  <p class="note">
    "In each of these spells, someone stands or holds 0.15 m or less from an edge that's over the limit. They aren't steps, so “Find a clear start” doesn't clear them."
  </p>
  <SheetTable
    label="The warnings about standing"
    class="standing"
    columns={@columns}
    rows={@rows}
    id_of={row => row.id}
    tick_of={row => row.tick}
  />
}

view Doorways() {
  live columns = [
    sortable("tick", "Best at"),
    sortable("pair", "In line", cell_class: "wrap names"),
    unsortable("opens", "From"),
    unsortable("closes", "Until"),
    unsortable("lasts", "For"),
  ]
  live rows = sheet_rows.doorway_rows(editor.line_ups, editor.scenery)

  <p class="note">
    "Doorways on different floors are in line while a path 0.5 m wide, running straight out from the center, fits through both."
  </p>
  <SheetTable
    label="The doorways that line up"
    empty="No doorways line up. Put one on the disk or the ring, and turn it."
    columns={@columns}
    rows={@rows}
    id_of={row => row.id}
    tick_of={row => row.tick}
  />
}

view Contacts() {
  live columns = [
    sortable("tick", "From"),
    unsortable("until", "Until"),
    sortable("actor", "Who", cell_class: "names"),
    sortable("other", "With", cell_class: "names"),
    unsortable("is_meant", "Contact"),
  ]
  live rows = sheet_rows.contact_rows(editor.all_contacts, editor.actors, editor.scenery)

  <p class="note">
    "An actor is a circle 0.5 m across, and is in contact with whatever they overlap by more than 5 mm. A contact with a bench or another actor is meant if it's under way where “Sits or embraces here” is ticked."
  </p>
  <SheetTable
    label="The actors' contacts"
    empty="Nobody touches the scenery or anyone else."
    columns={@columns}
    rows={@rows}
    id_of={row => row.id}
    tick_of={row => row.tick}
    verdict_field="is_meant"
  >
    view verdict(row) {
      if row.is_meant {
        <span class="muted">"Meant"</span>
      } else {
        <span class="badge danger">"Collision"</span>
      }
    }
  </SheetTable>
}
