import colors { Color }

// A patch of color, over a checkerboard in case it's see-through. Words always go beside it.
pub view Swatch(color: Color, ...span) {
  <span class="swatch" aria-hidden="true" ...><span style.background-color="{color}"></span></span>
}
