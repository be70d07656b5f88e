// A part of a card that opens and closes.
import icons { Icon }

// What's folded away isn't worked out or drawn, which keeps a long list of cards quick.
pub view Fold(title: Str, children: view()) {
  var is_open = false

  <div class="fold">
    <button class="plain" aria-expanded={@is_open} on.click={@is_open = not @is_open}>
      <Icon name={if @is_open { icons.chevron_down } else { icons.chevron_right }}/>{title}
    </button>
    if @is_open { children() }
  </div>
}
