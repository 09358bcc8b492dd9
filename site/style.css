@import "stet/look";

@palette { color: #9c1f2e; gray: warm }

/* The colors of a temple festival: maroon silk, brass lamps, kumkum and marigolds. */
:root {
  --font-heading: "Iowan Old Style", "Palatino Linotype", Palatino, Georgia, "Liberation Serif", serif;
  --maroon: #430f1a;
  --cream: #fdf1d8;
  --gold: #ffc845;
  --brass: light-dark(#c08a1e, #e2b04a);
  --kumkum: light-dark(#b3202f, #ff8a73);
  --skin: light-dark(#d9b48c, #8a705a);
}

body {
  background: light-dark(#f8efdf, #170f0e);
}

/* Clips have cool colors and the ending has hot ones. `--tone` is for lines and captions,
   `--tone-fill` and `--tone-text` for tiles, and `--tone-glow` for the dark stage. */
[data-tone^="clip"] {
  --tone: light-dark(oklch(0.47 0.08 var(--hue)), oklch(0.78 0.08 var(--hue)));
  --tone-fill: light-dark(oklch(0.9 0.05 var(--hue)), oklch(0.38 0.06 var(--hue)));
  --tone-text: light-dark(oklch(0.3 0.06 var(--hue)), oklch(0.95 0.03 var(--hue)));
  --tone-glow: oklch(0.76 0.1 var(--hue));
}

[data-tone^="statement"] {
  --tone: light-dark(oklch(0.5 0.15 var(--hue)), oklch(0.8 0.13 var(--hue)));
  --tone-fill: var(--tone-glow);
  --tone-text: #34090f;
}

[data-tone="clip-0"] { --hue: 195 }
[data-tone="clip-1"] { --hue: 150 }
[data-tone="clip-2"] { --hue: 250 }
[data-tone="statement-1"] { --hue: 70; --tone-glow: var(--gold) }
[data-tone="statement-2"] { --hue: 45; --tone-glow: #ff9a4d }
[data-tone="statement-3"] { --hue: 10; --tone-glow: #ff7d8f }

[data-tone="gap"],
[data-tone="rest"] {
  --tone: var(--muted-foreground);
  --tone-fill: var(--accent);
  --tone-glow: #b08c86;
}

[data-tone="song"] {
  --tone: light-dark(#85600f, #e2b04a);
  --tone-glow: #e2b04a;
}
