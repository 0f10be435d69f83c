// Says so if the browser won't let the page use what's saved, which would otherwise seem to be gone.
import ./crew

pub view StorageWarning() {
  if crew.is_blocked {
    <p class="alert danger" role="alert">
      "What's saved on this device couldn't be read, and changes won't be kept. "
      "Let this site save data in the browser's settings, and then reload the page."
    </p>
  }
}
