import ./color { Rgb }

// A sample of a color, with its code.
pub view Chip(shown: Rgb) {
  <span class="sample">
    <span class="blot" style.background-color={shown.to_color()}></span>
    {shown.css()}
  </span>
}
