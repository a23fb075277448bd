@import "stet/look";

@palette { color: #e0b25a; gray: warm }

:root {
  --font-heading: "Iowan Old Style", "Palatino Linotype", Palatino, Georgia, serif;

  --chalk: #f6f8f2;
  --sketch: #8fd3ff;
  --full: #e9b44c;
  --adjusted: #f2803d;

  background: #100d0b;
}

body { background: radial-gradient(90rem 50rem at 40% 35%, #2b231b, #100d0b) no-repeat #100d0b }

.room {
  display: grid;
  gap: 1rem;
  max-width: 100rem;
  margin-inline: auto;
  padding: 1rem clamp(0.6rem, 2.5vw, 2rem) 1.5rem;
  background: none;
}

.room > header { display: flex; flex-wrap: wrap; align-items: baseline; gap: 0.2rem 1.2rem }
.room > header p { color: var(--muted-foreground) }

h1 { color: #f3e3bf; font: italic 600 clamp(1.6rem, 3vw, 2.2rem) / 1.15 var(--font-heading) }

/* The table is as large as it can be while all of it stays in the window. */
.stage { max-width: max(34rem, (100dvh - 12.5rem) * 1.737) }
