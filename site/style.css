@import "stet/look";
@palette { color: #ff4f8b; gray: cool }

:root { color-scheme: dark; --font-size: 15px; --radius: 10px; }
html, body { margin: 0; height: 100%; overflow: hidden; background: black; }
canvas { position: fixed; inset: 0; width: 100%; height: 100%; touch-action: none; cursor: crosshair; }
.no-gpu { position: fixed; inset: 40% 1rem auto; text-align: center; }

/* The panel lies over the pavement, and only its dock takes the pointer. */
.panel {
  position: fixed; inset: auto 0 0; padding: 0.6rem;
  display: grid; gap: 0.4rem; justify-content: center;
  pointer-events: none; user-select: none;
}

.captions {
  display: flex; flex-wrap: wrap; gap: 0 2rem; justify-content: space-between; padding: 0 0.6rem;
  font-size: 0.87rem; color: #d9d6e4; text-shadow: 0 0 4px black, 0 0 8px black, 0 0 12px black;
}
.captions p { margin: 0; }
.meter { font-variant-numeric: tabular-nums; color: #a9a6b8; }
.meter b { font-weight: 500; color: #ffc477; }

.dock {
  display: flex; flex-wrap: wrap; gap: 0.2rem 1rem; justify-content: center; padding: 0.35rem 0.6rem;
  border: 1px solid #ffffff1f; border-radius: 14px; background: #0d0c13d9;
  pointer-events: auto;
}
.group { display: flex; align-items: center; gap: 0.15rem; }
.dock button[aria-pressed="true"] { color: #ff8fb5; background: #ff4f8b24; }
.dock input[type="range"] { width: 6rem; margin: 0 0.3rem; }
.limit { min-width: 3.6rem; font-size: 0.87rem; font-variant-numeric: tabular-nums; }
