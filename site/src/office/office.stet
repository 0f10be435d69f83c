// The labor office's screen.
import widgets/dialog
import widgets/tabs
import widgets/toasts
import ./hint_editor { HintEditor }
import ./roster { Roster }

table Desk | title: Str {
  workers  | "Workers"
  hints    | "Hints"
}

pub view Office() {
  var desk = Desk.workers

  <main class="office">
    <hgroup>
      <h1>"Labor office"</h1>
      <p>"Everything here is kept in this browser, on this device."</p>
    </hgroup>
    <tabs.Tabs
      id="desks"
      aria-label="Office"
      items={Desk.all}
      selected={@desk}
      on.select={@desk = value}
    >
      view label(item) { {item.title} }
    </tabs.Tabs>
    <tabs.Panel id="desks">
      match @desk {
        :workers => <Roster/>
        :hints => <HintEditor/>
      }
    </tabs.Panel>
    <toasts.ToastList/>
    <dialog.ConfirmDialog/>
  </main>
}
