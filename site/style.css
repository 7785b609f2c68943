@import "stet/look";

@palette { color: #e08a4f; gray: warm }

:root, .dark {
  --background: light-dark(white, #1b1411);
  --card: light-dark(white, #271d18);
  --radius: 10px;
  --font-heading: "Iowan Old Style", "Palatino Linotype", Palatino, Georgia, "Liberation Serif", serif;

  --skin: #ecd9b4;
  --clay: #c2653a;
  --ember: #f2a65e;
  --glaze: #5fd3b8;
  --veil: #b9aef0;
  --fault: #ff6b6b;
  --edge: #ffffff14;
}

body {
  min-height: 100dvh;
  background: radial-gradient(ellipse 70% 80% at 34% 48%, #35261e, transparent) var(--background);
}

h1, h2 {
  color: var(--skin);
  font-family: var(--font-heading);
  font-weight: 500;
}
