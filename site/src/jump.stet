// On a phone a room's list is below its tiles, so each has a button that leads to the other.
import icons { Icon }

// jump.css shows the buttons at the same width. style.css says how it differs from the layout's.
const jump_width = "(max-width: 719px)"

// On a wider screen the section is beside the house, and needs no scrolling to.
pub fn scroll_on_phone(to: Str) {
  if Window.matches_media(jump_width) { Window.scroll_to(to) }
}

pub view Jump(to: Str, label: Str, is_down: Bool) {
  <button
    class="jump primary"
    on.click={
      Window.focus(to)
      Window.scroll_to(to)
    }
  >
    <Icon name={if is_down { icons.arrow_down } else { icons.arrow_up }}/>{label}
  </button>
}
