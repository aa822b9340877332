@import "stet/look";

@palette { color: #f5a83a; gray: warm }

:root {
  --font-heading: "Iowan Old Style", "Palatino Linotype", Palatino, Georgia, serif;
  --night: #0e0a11;
}

body { background: var(--night) }

main {
  display: grid;
  grid-template: auto minmax(14rem, 1fr) auto / minmax(0, 1fr);
  height: 100dvh;
}

canvas { width: 100%; height: 100%; min-height: 0 }
