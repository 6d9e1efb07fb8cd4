// On a phone a room's list is below its tiles, so each has a button that leads to the other.
import icons { Icon }

pub view Jump(to: Str, label: Str, is_down: Bool) {
  <button
    class="jump primary"
    on.click={
      Window.focus(to)
      Window.scroll_to(to)
    }
  >
    <Icon name={if is_down { icons.arrow_down } else { icons.arrow_up }}/>{label}
  </button>
}
