@import "stet/look";
@palette { color: #ff4f8b; gray: cool }

:root { color-scheme: dark; --font-size: 15px; --radius: 10px; }
html, body { margin: 0; height: 100%; overflow: hidden; background: black; }
canvas, .steering { position: fixed; inset: 0; width: 100%; height: 100%; }
canvas { touch-action: none; cursor: crosshair; outline: none; }

/* The crosshair is how the canvas shows that it has the focus. */
.steering { display: none; pointer-events: none; }
canvas:focus-visible + .steering { display: block; }
.steering p { width: fit-content; margin: 2.8rem auto; padding: 0.2rem 0.7rem; border-radius: var(--radius); background: #0d0c13d9; }
.crosshair { position: absolute; width: 18px; height: 18px; translate: -50% -50%; border: 2px solid white; border-radius: 50%; box-shadow: 0 0 0 2px black, inset 0 0 0 2px black; }

.no-gpu { position: fixed; inset: 40% 1rem auto; text-align: center; }

/* The panel lies over the pavement, and only its dock takes the pointer. */
.panel {
  position: fixed; inset: auto 0 0; padding: 0.6rem;
  display: grid; gap: 0.4rem; justify-content: center;
  pointer-events: none; user-select: none;
}

.captions {
  display: flex; flex-wrap: wrap; gap: 0 2rem; justify-content: space-between; padding: 0 0.6rem;
  contain: inline-size; font-size: 0.87rem; color: #d9d6e4; text-shadow: 0 0 4px black, 0 0 8px black, 0 0 12px black;
}
.captions p { margin: 0; }
.meter { font-variant-numeric: tabular-nums; color: #a9a6b8; }
.meter b { font-weight: 500; color: #ffc477; }
.cut-away { white-space: nowrap; }

.dock {
  display: flex; flex-wrap: wrap; gap: 0.2rem 1rem; justify-content: center; padding: 0.35rem 0.6rem;
  border: 1px solid #ffffff1f; border-radius: 14px; background: #0d0c13d9;
  pointer-events: auto;
}
.group { display: flex; align-items: center; gap: 0.15rem; }
.dock button[aria-pressed="true"] { color: #ff8fb5; background: #ff4f8b24; }
.dock input[type="range"] { width: 6rem; margin: 0 0.3rem; }
.limit { min-width: 3.6rem; font-size: 0.87rem; font-variant-numeric: tabular-nums; }
.dock .tool { padding-inline: 0.55rem; }

.dock .swatch { display: grid; place-items: center; width: 1.9rem; height: 1.9rem; padding: 0; border-radius: 50%; }
.swatch::before { content: ""; width: 0.95rem; height: 0.95rem; border-radius: 50%; background: var(--glow); opacity: 0.75; }
.dock .swatch[aria-pressed="true"] { background: none; box-shadow: inset 0 0 0 2px var(--glow); }
.swatch[aria-pressed="true"]::before { opacity: 1; box-shadow: 0 0 10px var(--glow); }
.neon { --glow: #ff5436; }
.sodium { --glow: #ffc23d; }
.krypton { --glow: #43f07f; }
.mercury { --glow: #3cb8ff; }
.argon { --glow: #a066ff; }
.helium { --glow: #ff5fb8; }

.toasts { --toasts-inset: 1rem 1rem auto auto; }

@media (max-width: 1240px) {
  .dock .tool span { display: none; }
}

.help { width: 40rem; }
.help h2 { outline: none; }
.help p { color: inherit; }
.help dl.shortcuts { display: grid; grid-template-columns: repeat(auto-fill, minmax(10.5rem, 1fr)); gap: 0 1.5rem; margin-block: 1rem; }

/* These are the widths at which the dock would just fail to fit on one line. */
@media (max-width: 1025px), (1240px < width <= 1467px) {
  :root { --font-size: 14px; --spacing: 3.5px; }
  .dock { column-gap: 0.4rem; padding-inline: 0.3rem; }
  .dock input[type="range"] { width: 4rem; }
  .group { gap: 0; }
}

/* Here the gases would just fail to fit beside the tools, and the dock would take a third line. */
@media (473px <= width <= 520px) {
  .dock .tool { padding-inline: 0.42rem; }
}

/* Smaller type keeps four figures on one line, until they grow long. */
@media (max-width: 420px) {
  .meter:has(.cut-away) { font-size: 0.75rem; }
}

/* Here the dock wraps, and the pavement is too shallow to hold it. */
@media (max-width: 875px) and (max-height: 480px) {
  canvas, .steering { height: calc(100% - 40px); }
}
