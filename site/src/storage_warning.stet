// The warning that the browser blocks saving. Without it, what's saved would seem to be gone.
import ./crew

pub view StorageWarning() {
  if crew.is_blocked {
    <p class="alert danger" role="alert">
      "What's saved on this device couldn't be read, and changes won't be kept. "
      "Let this site save data in the browser's settings, and then reload the page."
    </p>
  }
}
