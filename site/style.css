@import "stet/look";

/* The page has no color of its own, since any that it had would leave a ghost. */
@palette { color: #777777; gray: neutral; buttons: ink }

:root {
  --font-heading: "Iowan Old Style", "Palatino Linotype", Palatino, Georgia, serif;
  --radius: 0.5rem;
}

h1, h2 {
  font-weight: 400;
}
