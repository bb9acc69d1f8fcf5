// A dialog that's read from its top.
import widgets/dialog

// A dialog scrolls to where its focus starts, which would otherwise be its first control.
pub view Leaflet(title: Str, on.close, children: view()) {
  <dialog.Dialog aria-label={title} on.close={on.close()}>
    <div class="stack">
      <h2 tabindex="-1" autofocus>{title}</h2>
      children()
    </div>
  </dialog.Dialog>
}
