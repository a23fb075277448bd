@import "stet/look";

@palette { color: #e0b25a; gray: warm }

:root {
  --font-heading: "Iowan Old Style", "Palatino Linotype", Palatino, Georgia, serif;

  --chalk: #f6f8f2;
  --sketch: #8fd3ff;
  --full: #e9b44c;
  --shifted: #ee8b3e;
  --shortened: #c79af0;
  --good: #7fdca4;
  --mixed: #ffd166;
  --bad: #ff8f9c;

  background: #100d0b;

  /* The panel grows when a cushion is bumped, and a new scroll bar would move the table mid-drag. */
  scrollbar-gutter: stable;
}

body {
  min-height: 100dvh;
  background: radial-gradient(ellipse at 40% 40%, #2b231b, #100d0b 80%);
}

.room {
  display: grid;
  gap: 1rem;
  margin-inline: auto;
  padding: 1rem clamp(0.6rem, 2.5vw, 2rem) 1.5rem;
  background: none;
}

.room > header { display: flex; flex-wrap: wrap; align-items: baseline; gap: 0.2rem 1.2rem }
.switches { display: flex; gap: 1.2rem; align-self: center; margin-inline-start: auto }
.room > header p { color: var(--muted-foreground) }

h1, h2, p { margin: 0 }
h1 { color: #f3e3bf; font: italic 600 clamp(1.6rem, 3vw, 2.2rem) / 1.15 var(--font-heading) }

h2 { font: 600 1.15rem / 1.25 var(--font-heading); letter-spacing: 0 }

main { display: grid; gap: 1.2rem 2rem; align-items: start; justify-content: center }
main, .stage, aside { grid-template-columns: minmax(0, 1fr) }

.stage { display: grid; gap: 0.8rem; width: 100%; max-width: max(30rem, 150dvh); margin-inline: auto }

aside { display: grid; gap: 1.1rem }
aside > section { display: grid; gap: 0.6rem }
aside > section + section { padding-top: 1.1rem; border-top: 1px solid #ffffff1c }
aside p { color: var(--muted-foreground) }

/* These keep their room during a stroke, or the page could scroll under the hand that's drawing. */
.sketching .of-figure { visibility: hidden }

/* Beside the panel, the table is as large as it can be while all of it stays in the window. */
@media (min-width: 62rem) {
  .room { max-width: max(62rem, (100dvh - 12rem) * 1.737 + 25rem) }
  main { grid-template-columns: minmax(0, 1fr) 19rem }
}

@media (prefers-reduced-motion: reduce) {
  * { animation: none !important; transition: none !important }
}
