// The labor office's screen.
import widgets/dialog
import widgets/tabs
import widgets/toasts
import ../crew
import ../storage_warning { StorageWarning }
import ./hint_editor { HintEditor }
import ./roster { Roster }

table Desk | title: Str {
  workers  | "Workers"
  hints    | "Hints"
}

pub view Office() {
  var desk = Desk.workers

  <main class="office">
    <hgroup>
      <h1>"Labor office"</h1>
      <p>"Everything here is kept in this browser, on this device."</p>
    </hgroup>
    <StorageWarning/>
    <Damage/>
    <tabs.Tabs
      id="desks"
      aria-label="Office"
      items={Desk.all}
      selected={@desk}
      on.select={@desk = value}
    >
      view label(item) { {item.title} }
    </tabs.Tabs>
    <tabs.Panel id="desks">
      match @desk {
        :workers => <Roster/>
        :hints => <HintEditor/>
      }
    </tabs.Panel>
    <toasts.ToastList/>
    <dialog.ConfirmDialog/>
  </main>
}

view Damage() {
  if crew.unreadable_count > 0 {
    <p class="alert warning">
      "{crew.unreadable_count.with_noun("saved record", "saved records")} couldn't be read, so "
      "someone may be missing from the list of workers."
    </p>
  }
  if crew.are_hints_unreadable {
    <p class="alert warning">
      "The saved hints couldn't be read, so workers see the ones that came with the page. "
      "If you have yours in a spreadsheet, open it under Hints."
    </p>
  }
}
