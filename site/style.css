/* The colors and buttons that the whole page shares. Each file of views has its own sheet, and
   src/app.css has the header and all that depends on its size.

   The sheets have two tests for a narrow window, which agree at the usual font of 16 pixels:
   - A phone is at most 640px wide, whatever the font. The tank, the jars, the note and the notebook
     go by that.
   - The header is narrow at 40em or less. It's all words and buttons, so a larger font makes it run
     out of room sooner. The header, its notices and the list of tanks go by widths in em. */
@import "stet/look";

@palette { color: #3f7a4f; gray: warm }

/* The page is a dim potting shed, with a lit tank and a paper notebook in it. */
:root {
  color-scheme: light;
  --font-heading: "Iowan Old Style", "Palatino Linotype", Palatino, Georgia, "Liberation Serif", serif;
  --shed: #1a2721;
  --chalk: #f1ead6;
  --dim-chalk: #b9c2b0;
  --paper: #faf4e4;
  --rule: #dfd3b6;
  --ink: #2e2517;
  --pencil: #6f6757;
  --lamp: #f4c95d;
  --left: #c93f2e;
  --right: #2b6a8f;
  --left-text: #b93524;
  --right-text: #2b6a8f;
}

html, body { background: var(--shed) }

/* On the dark of the shed, the main buttons are lit like the lamp, and the rest are in chalk. */
button.lamp { border-color: transparent; background: var(--lamp); color: #2c2104; font-weight: 650 }
button.lamp:hover:enabled { background: #ffdc82 }
button.chalk { border: 1px solid #f1ead650; background: #0002; color: var(--chalk); box-shadow: none }
button.chalk:hover:enabled { background: #fff2 }
button.lamp:focus-visible, button.chalk:focus-visible { outline: 2px solid #fff; outline-offset: 2px }

@media (prefers-reduced-motion: no-preference) {
  @keyframes appear { from { opacity: 0; scale: 0.4 } 70% { scale: 1.08 } }
}

.tape-cream { --tape: #f3dfb4 }
.tape-mint { --tape: #b5e6c5 }
.tape-sky { --tape: #b7dcf5 }
.tape-lilac { --tape: #dfc6f2 }
.tape-lemon { --tape: #f7ec86 }

.badge.clean-chart { background: var(--lamp); color: var(--ink) }

dialog { background: var(--paper); color: var(--ink) }
dialog :is(h2, h3) { font-family: var(--font-heading); font-weight: 700 }
