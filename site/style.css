@import "stet/look";

@palette { color: #3f7a4f; gray: warm }

/* The page is a dim potting shed, with a lit tank and a paper notebook in it. */
:root {
  color-scheme: light;
  --font-heading: "Iowan Old Style", "Palatino Linotype", Palatino, Georgia, "Liberation Serif", serif;
  --shed: #17221d;
  --chalk: #f1ead6;
  --dim-chalk: #b9c2b0;
  --paper: #faf4e4;
  --rule: #dfd3b6;
  --ink: #2e2517;
  --pencil: #6f6757;
  --lamp: #f4c95d;
  --left: #c93f2e;
  --right: #2b6a8f;
  --left-text: #b93524;
  --right-text: #2b6a8f;
}

body {
  min-height: 100dvh;
  background: radial-gradient(90% 70% at 28% 25%, #27392f, var(--shed)) fixed;
  color: var(--chalk);
}
