import icons { Icon }

// A button that shows only an icon, and has its words as a tooltip.
pub view IconButton(label: Str, icon: icons.Drawing, ...button) {
  <button ... class="icon" aria-label={label} data-tip={label}><Icon name={icon}/></button>
}
