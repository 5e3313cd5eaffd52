@import "stet/look";

@palette { color: #b2432f; gray: warm }

:root {
  --ink: #38252f;
  --paper: #fffaf0;
  --radius: 12px;
  --font-heading: "Iowan Old Style", "Palatino Linotype", Palatino, Georgia, "DejaVu Serif", serif;
  --font-sans: ui-rounded, "Segoe UI", "Liberation Sans", system-ui, sans-serif;
}

body { background: #f8edd9; color: var(--ink); }

/* Each head has a coat, a darker color for text and a lighter one to go behind it. The offset
   keeps the three from blinking and nodding in time. */
.lion { --coat: #f6b84c; --accent: #9c4312; --tint: #ffefcc; --offset: -0.3s; }
.goat { --coat: #efe9f6; --accent: #64479c; --tint: #f0e9fc; --offset: -1.6s; }
.snake { --coat: #6cc786; --accent: #1a6a4b; --tint: #dff5df; --offset: -3.1s; }

/* Every drawing has this outline. */
.ink { stroke: var(--ink); stroke-width: 3.5; stroke-linecap: round; stroke-linejoin: round; }
