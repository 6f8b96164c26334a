@import "stet/look";

/* The frame, and what several views share. A view's own styles are in a sheet beside it. */

@palette { color: #ffc857; gray: cool }

:root {
  --radius: 5px;
  --font-size: 14px;
  --mono: ui-monospace, "SF Mono", "Cascadia Mono", Menlo, "DejaVu Sans Mono", monospace;

  --well: #0b0a14;
  --panel: #171625;
  --raised: #222135;
  --line: #302e47;

  --background: var(--panel);
  --card: var(--panel);
  --popover: var(--raised);
  --muted: var(--raised);
  --secondary: var(--line);
  --accent: var(--line);
  --border: var(--line);

  --color-flaw: #ff5fa8;
  --slot-flaw: #ffd23f;
  --good: #6fe3a5;
  --linked: #6fe0ff;
  --locked: #b9a8ff;
}

:is(.top, .panel, .workbench, .rebuilt) :is(h1, h2, p) { margin: 0; }

.studio {
  display: grid;
  grid-template:
    "top top top" auto
    "hardware workbench findings" minmax(0, 1fr) / 18.5rem minmax(0, 1fr) 20.5rem;
  height: 100dvh;
  background: var(--well);
}

.studio.dropping { outline: 3px dashed var(--primary); outline-offset: -3px; }

.top {
  grid-area: top;
  display: flex;
  align-items: center;
  gap: 0.5rem 1rem;
  padding: 0.6rem 1rem;
  background: var(--panel);
  border-bottom: 1px solid var(--line);

  h1 {
    display: flex;
    align-items: center;
    gap: 0.6rem;
    font: 700 1.05rem var(--mono);
    white-space: nowrap;
  }

  img { width: 18px; }
}

.tagline { color: var(--muted-foreground); }
.actions { display: flex; align-items: center; gap: 0.25rem; margin-left: auto; }

.workbench {
  grid-area: workbench;
  display: flex;
  flex-direction: column;
  min-width: 0;
}

.panel {
  overflow-y: auto;
  background: var(--panel);

  section {
    display: grid;
    gap: 0.65rem;
    padding: 0.9rem 1rem;
  }

  section + section { border-top: 1px solid var(--line); }

  h2 {
    display: flex;
    justify-content: space-between;
    align-items: baseline;
    font: 700 0.8rem var(--mono);
    letter-spacing: 0.06em;
    text-transform: uppercase;
  }

  h2 small {
    font: 0.8rem var(--font-sans);
    letter-spacing: 0;
    text-transform: none;
    color: var(--muted-foreground);
  }
}

.hardware {
  grid-area: hardware;
  display: flex;
  flex-direction: column;
  border-right: 1px solid var(--line);
}

.findings { grid-area: findings; border-left: 1px solid var(--line); }

.note { font-size: 0.85rem; color: var(--muted-foreground); }

.pixels { display: block; image-rendering: pixelated; }

.for-color { --flaw: var(--color-flaw); }
.for-slot { --flaw: var(--slot-flaw); }

/* Most fits take a blink, so only one that's slow dims the old figures. */
.stale { opacity: 0.45; transition: opacity 0.2s 0.25s; }

/* On a smaller screen the scene comes first, and the panels go beneath it. */
@media (max-width: 1100px) {
  .studio {
    grid-template:
      "top top" auto
      "workbench workbench" auto
      "hardware findings" auto / 1fr 1fr;
    height: auto;
    min-height: 100dvh;
  }

  .workbench { height: min(88dvh, 100vw + 20rem); min-height: 24rem; }
  .panel { border-top: 1px solid var(--line); }
  .tagline { display: none; }
}

@media (max-width: 640px) {
  .studio { grid-template: "top" "workbench" "findings" "hardware" / minmax(0, 1fr); }
  .top { flex-wrap: wrap; }
  .actions { flex: 1 0 100%; }
  .actions .primary { margin-left: auto; }
  .panel { border-inline: 0; }
}
