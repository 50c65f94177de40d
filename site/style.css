@import "stet/look";
@palette { color: #3fa58a }

:root {
  --font-heading: "Iowan Old Style", "Palatino Linotype", Palatino, Georgia, serif;
  --edge: 14px;
}

html, body { height: 100%; overflow: hidden; background: #10261f; }
canvas { position: fixed; inset: 0; width: 100%; height: 100%; touch-action: none; }

.glass {
  color: #f3f6ec;
  background: rgb(10 28 28 / 0.8);
  border: 1px solid rgb(255 255 255 / 0.12);
  border-radius: 12px;
  box-shadow: 0 4px 18px rgb(0 0 0 / 0.25);
}

.title { position: fixed; top: var(--edge); left: var(--edge); padding: 10px 14px; pointer-events: none; }
.title h1 { margin: 0; font-size: 1.25rem; font-weight: 600; }
.title p { margin: 2px 0 0; font-size: 0.82rem; }

.toolbar { position: fixed; right: var(--edge); bottom: var(--edge); display: flex; gap: 2px; padding: 4px; }
.toolbar button { color: inherit; }
.toolbar [aria-pressed="true"] { background: rgb(255 255 255 / 0.2); }
