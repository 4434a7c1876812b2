@import "stet/look";

@palette { color: #e9b949; gray: cool }

/* The page is always dark, so that the milk stands out. The light colors are for paper. */
:root {
  --font-heading: Georgia, "Iowan Old Style", "Liberation Serif", serif;
  --font-size: 15px;
  --radius: 10px;
  --gold: #f0c75e;
  --milk: #fcf8ee;
  --background: light-dark(#fcf8ee, #101c2b);
  --muted-foreground: light-dark(#4a586b, #a5b4c6);
  --border: #2e435b;
  --secondary: light-dark(#e6e9f5, #1e3149);
}

body {
  background: radial-gradient(90rem 55rem at 32% 24rem, #1f3a55, #101c2b 70%) no-repeat #101c2b;
}

main { padding: 1.5rem }

h1 { font-size: 2.1rem; line-height: 1.1; color: var(--milk) }
h1 em { font-weight: normal; color: var(--gold) }
h2 { font: bold 1.4rem var(--font-heading) }

h3, .caption {
  color: var(--muted-foreground);
  font: 600 0.75rem / 1.3 var(--font-sans);
  letter-spacing: 0.08em;
  text-transform: uppercase;
}

.table {
  display: grid;
  grid-template:
    "board header" auto
    "board panel" 1fr
    / minmax(0, clamp(16rem, 100dvh - 4.5rem, 60rem)) 25rem;
  justify-content: center;
  align-items: start;
  gap: 0.8rem clamp(1.5rem, 4vw, 4rem);
}

.table > header { grid-area: header; scroll-margin-top: 2rem }
.table > header p { margin-top: 0.4rem; color: var(--muted-foreground) }
.table > .board { grid-area: board }
.table > .panel { grid-area: panel }

@media (min-width: 1360px) and (min-height: 820px) {
  :root { font-size: 115%; --font-size: 17px }
}

@media (max-width: 820px) {
  main { padding: 0.9rem }
  h1 { margin: 0; font-size: 1.6rem }
  .table { grid-template: "header" "board" "panel" / minmax(0, 34rem) }
  .table > .board { justify-self: center; width: min(100%, max(16rem, 100svh - 1rem)) }
}

/* A word looks like a small bar of soap. */
.soap {
  display: block;
  width: auto;
  min-height: 0;
  padding: 0.2rem 0.65rem 0.4rem;
  border-radius: 0.65rem;
  background: #e6e9f5;
  color: #586175;
  font: 1.1rem / 1.4 var(--font-heading);
  letter-spacing: 0.03em;
}

.soap[role="option"] { cursor: pointer }
.soap[role="option"]:hover { background: white }
.soap[aria-checked="true"], .soap[aria-checked="true"]:hover { background: #fbe3a0 }
.soap[aria-checked]::before, .soap[aria-checked]::after { display: none }
.word-box:focus-within .soap[aria-selected="true"] { outline: 2px solid var(--gold); outline-offset: 1px }
