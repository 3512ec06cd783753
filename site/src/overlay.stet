// A dialog with a title and a close button. The tank's time stands still behind it.
import icons { Icon }
import widgets/dialog
import ./game

pub view Overlay(title: Str, is_wide: Bool = false, on.close, children: view()) {
  fn close() {
    game.set_covered(false)
    on.close()
  }

  task cover { game.set_covered(true) }

  <dialog.Dialog
    class="overlay light"
    class.is-wide={is_wide}
    aria-labelledby="overlay-title"
    on.close={close()}
  >
    <header>
      <h2 id="overlay-title">{title}</h2>
      <button class="ghost icon" aria-label="Close" on.click={close()}>
        <Icon name={icons.x}/>
      </button>
    </header>
    children()
  </dialog.Dialog>
}
