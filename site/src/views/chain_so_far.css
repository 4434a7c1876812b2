p { margin: 0 }

/* Its height is fixed, so that Undo stays under the pointer. Reversing it keeps a long chain
   scrolled to its latest words. */
.links {
  display: flex;
  flex-direction: column-reverse;
  min-height: 2lh;
  color: var(--muted-foreground);
}

div.links { height: 2lh; overflow-y: auto; scrollbar-width: thin }

ol { display: flex; flex: none; flex-wrap: wrap; margin: 0; padding: 0; list-style: none }
li { margin: 0; color: var(--milk); font-family: var(--font-heading); font-size: 1.05rem; line-height: 1.3 }
li:not(:last-child)::after { content: "→" / ""; margin: 0 0.3rem; color: var(--muted-foreground) }

strong { color: var(--gold) }
