// A level of light and a level of current, side by side.
import icons { Icon }

pub view Needs(light: Int, current: Int) {
  <span class="needs">
    <span class="light-level">
      <Icon name={icons.sun}/><span class="sr-only">"light "</span>"{light}"
    </span>
    " "
    <span class="current-level">
      <Icon name={icons.wind}/><span class="sr-only">"current "</span>"{current}"
    </span>
  </span>
}
