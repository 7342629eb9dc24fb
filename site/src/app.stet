import widgets/tooltips
import ./editor
import ./views/previews { Previews }
import ./views/transport { Transport }

view Page() {
  <div class="app dark">
    <header>
      <hgroup>
        <p class="eyebrow">"Revolving Stage Rehearsal"</p><h1>{editor.scene.title}</h1>
      </hgroup>
    </header>
    <Previews/>
    <main>
      <section class="panel desk" aria-label="Timeline">
        <Transport/>
      </section>
    </main>
    <tooltips.Tooltips/>
  </div>
}
