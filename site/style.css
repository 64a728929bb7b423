@import "stet/look";

@palette { color: #d9a94e; gray: warm }

:root {
  --font-sans: Georgia, "Liberation Serif", serif;
  --font-heading: var(--font-sans);
  --font-size: 17px;
  --night: #170a0c;
  --ivory: #f8ecd4;
  --faded: #c9ad8c;
  --gold: #e8b95c;
}

body { background: var(--night) }

.tablao {
  display: grid;
  grid-template: 3.75rem minmax(9rem, 1fr) 7.25rem / minmax(0, 1fr);
  height: 100dvh;
  color: var(--ivory);
}

h1 { margin: 0; font-size: 1.7rem; font-style: italic; color: var(--gold) }

.stage { position: relative }
.stage canvas { position: absolute; inset: 0; width: 100%; height: 100% }
