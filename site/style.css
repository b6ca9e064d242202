@import "stet/look";

@palette { color: #3f7a4f; gray: warm }

/* The page is a dim potting shed, with a lit tank and a paper notebook in it. */
:root {
  color-scheme: light;
  --font-heading: "Iowan Old Style", "Palatino Linotype", Palatino, Georgia, "Liberation Serif", serif;
  --shed: #1a2721;
  --chalk: #f1ead6;
  --dim-chalk: #b9c2b0;
  --paper: #faf4e4;
  --rule: #dfd3b6;
  --ink: #2e2517;
  --pencil: #6f6757;
  --lamp: #f4c95d;
  --left: #c93f2e;
  --right: #2b6a8f;
  --left-text: #b93524;
  --right-text: #2b6a8f;
}

html, body { background: var(--shed) }

/* On the dark of the shed, the main buttons are lit like the lamp, and the rest are in chalk. */
button.lamp { border-color: transparent; background: var(--lamp); color: #2c2104; font-weight: 650 }
button.lamp:hover:enabled { background: #ffdc82 }
button.chalk { border: 1px solid #f1ead650; background: #0002; color: var(--chalk); box-shadow: none }
button.chalk:hover:enabled { background: #fff2 }
button.lamp:focus-visible, button.chalk:focus-visible { outline: 2px solid #fff; outline-offset: 2px }

@media (prefers-reduced-motion: no-preference) {
  @keyframes appear { from { opacity: 0; scale: 0.4 } 70% { scale: 1.08 } }
}

.tape-cream { --tape: #f3dfb4 }
.tape-mint { --tape: #b5e6c5 }
.tape-sky { --tape: #b7dcf5 }
.tape-lilac { --tape: #dfc6f2 }
.tape-lemon { --tape: #f7ec86 }

.badge.clean-chart { background: var(--lamp); color: var(--ink) }

dialog { background: var(--paper); color: var(--ink) }
dialog :is(h2, h3) { font-family: var(--font-heading); font-weight: 700 }

/* Notices go on the header, which is always in view, and keep off its buttons. In a narrow window
   there's room for just one, at the left. */
.toasts {
  --toasts-inset: 3px auto auto 6px;
  display: grid;
  grid-auto-flow: column;
  grid-auto-columns: minmax(0, 260px);
  gap: 6px;
  width: min(260px, 100vw - 12.75rem);
  max-width: none;
  margin: 0;
  padding: 0;
}

.toast {
  gap: 0;
  width: auto;
  height: 40px;
  margin: 0;
  padding: 0 2px 0 8px;
  border-color: var(--lamp);
  background: var(--ink);
  color: var(--lamp);
  font-size: 0.78rem;
  font-weight: 600;
  line-height: 1.05;
}

.toast + .toast { display: none }
.toast button { margin-inline: 0; color: var(--chalk) }

/* With a large font on a phone, it has the title's row. */
@media (width < 20em) {
  .toasts { width: calc(100vw - 12px); grid-auto-columns: minmax(0, 1fr) }
}

@supports (anchor-name: --chooser) {
  @media (min-width: 77.5em) {
    .toasts {
      --toasts-inset: 8px calc(anchor(--calendar left) + 12px) auto calc(anchor(--chooser right) + 12px);
      justify-content: center;
      width: auto;
    }

    .toast + .toast { display: flex }
  }
}
