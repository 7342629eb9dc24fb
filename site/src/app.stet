import widgets/dialog
import widgets/toasts
import widgets/tooltips
import ./keys
import ./views/inspector { Inspector }
import ./views/previews { Previews }
import ./views/sheets { Sheets }
import ./views/timeline { Timeline }
import ./views/top_bar { TopBar }
import ./views/transport { Transport }

view Page() {
  <div class="app dark" on.keydown={keys.press(event)}>
    <TopBar/>
    <main>
      <Previews/>
      <section class="panel desk" aria-label="Timeline">
        <Transport/>
        <Timeline/>
      </section>
      <Inspector/>
      <Sheets/>
    </main>
    <dialog.ConfirmDialog/>
    <toasts.ToastList/>
    <tooltips.Tooltips/>
  </div>
}
