@import "stet/look";

@palette { color: #e9b949; gray: cool }

:root {
  color-scheme: dark;
  --font-heading: Georgia, "Iowan Old Style", "Liberation Serif", serif;
  --radius: 10px;
  --background: #101c2b;
  --muted-foreground: #a5b4c6;
}

body {
  background: radial-gradient(90rem 55rem at 32% 24rem, #1f3a55, #101c2b 70%) no-repeat #101c2b;
}

main {
  display: grid;
  grid-template-columns: minmax(0, calc(100dvh - 3rem)) 25rem;
  justify-content: center;
  align-items: start;
  gap: 3rem;
  padding: 1.5rem;
}
