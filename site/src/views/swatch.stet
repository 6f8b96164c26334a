import ../rules/colors { Color }

pub view Swatch(color: Color) {
  (red, green, blue) = colors.channels(color)

  <span
    class="swatch"
    role="img"
    aria-label={colors.to_hex(color)}
    style.background-color="rgb({red} {green} {blue})"
  ></span>
}
