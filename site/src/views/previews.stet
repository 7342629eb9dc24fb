import ../rules/revolve { Drive }
import ./house { House }
import ./plan { Plan }

pub view Previews() {
  var ridden = Drive.disk

  <div id="previews" class="previews">
    <figure class="preview panel">
      <figcaption><strong>"From above"</strong>"The audience stays put."</figcaption>
      <Plan frame={:stage} label="The stage from above"/>
      <small class="corner legend">
        <span><i class="line"></i>"Path"</span><span><i class="dots"></i>"Footprints"</span>
      </small>
    </figure>
    <figure class="preview panel">
      <figcaption>
        <strong>"Riding the {@ridden.name}"</strong>"The theater goes round you."
      </figcaption>
      <Plan frame={@ridden.floor} label="The stage from above, turning with the {@ridden.name}"/>
      <div class="corner segmented" role="group" aria-label="Floor to ride">
        for drive in Drive.all {
          <button
            class="small"
            aria-label="Ride the {drive.name}"
            aria-pressed={drive == @ridden}
            on.click={@ridden = drive}
          >
            {drive.label}
          </button>
        }
      </div>
    </figure>
    <figure class="preview panel seats">
      <figcaption><strong>"From the seats"</strong>"What the audience sees."</figcaption>
      <House/>
    </figure>
  </div>
}
