// A dialog with a title and a close button. The tank's time stands still behind it.
import icons { Icon }
import widgets/dialog

pub type Subject = album | help

pub var shown: Subject? = none

pub fn open(subject: Subject) { @shown = subject }

pub fn close() { @shown = none }

pub view Overlay(title: Str, is_wide: Bool = false, children: view()) {
  <dialog.Dialog
    class="overlay light"
    class.is-wide={is_wide}
    aria-labelledby="overlay-title"
    on.close={close()}
  >
    <header>
      <h2 id="overlay-title">{title}</h2>
      <button class="ghost icon" aria-label="Close" on.click={close()}>
        <Icon name={icons.x}/>
      </button>
    </header>
    children()
  </dialog.Dialog>
}
