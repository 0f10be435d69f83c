// The labor office's screen.
import widgets/dialog
import ./roster { Roster }

pub view Office() {
  <main class="office">
    <hgroup>
      <h1>"Labor office"</h1>
      <p>"Everything here is kept in this browser, on this device."</p>
    </hgroup>
    <Roster/>
    <dialog.ConfirmDialog/>
  </main>
}
