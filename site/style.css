@import "stet/look";
@import "./picture.css";

@palette { color: #d8452b; gray: warm; buttons: ink }

:root {
  color-scheme: light;
  --ink: #171412;
  --paper: #efe8d8;
  --linen: #fdfaf2;
  --red: #d8452b;
  --deep-red: #a52c1a;
  --cold: #2f7fb5;
  --font-sans: "Iowan Old Style", "Palatino Linotype", Palatino, Georgia, "Liberation Serif", serif;
  --font-heading: var(--font-sans);
  --font-size: 1.125rem;
}

body { background: var(--paper); color: var(--ink); }
