import ../rules/revolve { Drive }
import ./plan { Plan }

pub view Previews() {
  var ridden = Drive.disk

  <div class="previews">
    <figure class="preview panel ground">
      <figcaption>
        <strong>"From above"</strong>"The audience stays put, and the floors turn."
      </figcaption>
      <Plan frame={:stage} label="The stage from above"/>
    </figure>
    <figure class="preview panel riding">
      <figcaption>
        <strong>"Riding the {@ridden.name}"</strong>
        "The {@ridden.name} stays put, and the theater turns."
        <div class="segmented" role="group" aria-label="Floor to ride">
          for drive in Drive.all {
            <button
              class="small"
              aria-label="Ride the {drive.name}"
              aria-pressed={drive == @ridden}
              on.click={@ridden = drive}
            >
              {drive.label}
            </button>
          }
        </div>
      </figcaption>
      <Plan frame={@ridden.floor} label="The stage from above, turning with the {@ridden.name}"/>
    </figure>
  </div>
}
