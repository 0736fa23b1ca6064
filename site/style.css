@import "stet/look";

@palette { color: #f4b942 }

:root {
  --font-heading: "Iowan Old Style", "Palatino Linotype", Palatino, Georgia, "DejaVu Serif", serif;
  --font-slip: ui-monospace, Menlo, Consolas, "Liberation Mono", monospace;
  --radius: 10px;

  --night: #171330;
  --panel: #262046;
  --panel-edge: #3d3568;
  --moonlight: #c3bbe0;
  --paper: #fbf1da;
  --ink: #33201a;
  --faded-ink: #725a48;

  /* The merchant's words are gold wherever they appear, and the shopper's are turquoise. */
  --merchant: #f4b942;
  --shopper: #7fdcd0;
  --agreed: #ff9d8a;
}

body {
  min-height: 100dvh;
  color: var(--paper);
  background: radial-gradient(90rem 40rem at 50% -10rem, #3a2a63, transparent) no-repeat var(--night);
}

button:not(.primary, .plain, .ghost, [role="tab"]) {
  border-color: #6a5fa3;
  background: var(--panel-edge);

  &:hover:enabled { background: #4c4380 }
}

.stall-rug { --cloth: #b93a3a; --wall: #4b1f33 }
.stall-teapot { --cloth: #c8578b; --wall: #1b4048 }
.stall-lantern { --cloth: #5b55c4; --wall: #232456 }
.stall-lute { --cloth: #2f8460; --wall: #40292b }
.stall-spyglass { --cloth: #2a6fae; --wall: #17324e }

.stride-closer { --stride: #a5e887 }
.stride-sideways { --stride: #e6dcc6 }
.stride-back { --stride: #dd9fb4 }

.panel {
  display: grid;
  grid-template-columns: minmax(0, 1fr);
  gap: 0.6rem;
  align-content: space-between;
  padding: 1.1rem;
  border-radius: 1rem;
  background: var(--panel);
  box-shadow: 0 1rem 2.5rem #0006;
}

.panel > h2 { margin: 0; font: italic 1.2rem var(--font-heading); text-align: center }

.ware-icon { display: block; flex: none; width: var(--icon-size, 2rem); height: var(--icon-size, 2rem) }
