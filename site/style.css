@import "stet/look";
@palette { color: #e0a030; gray: warm }

:root { --font-heading: Georgia, "Times New Roman", serif; }
html, body { margin: 0; height: 100%; overflow: hidden; background: #150d18; }
main { color: #f4e6cc; }
canvas { position: fixed; inset: 0; width: 100%; height: 100%; touch-action: none; cursor: crosshair; outline: none; }

canvas.grabbable { cursor: grab; }
canvas.grabbing { cursor: grabbing; }

/* The words let the pointer through, so that the lamp can hang behind them. */
main > header, main > footer { position: fixed; pointer-events: none; user-select: none; text-shadow: 0 1px 6px #000; }

main > header { top: 0; right: 0; padding: 1rem 1.5rem 3rem 5rem; text-align: right; background: radial-gradient(farthest-side at top right, #100812d0 45%, transparent); }
main > header h1 { margin: 0; font-size: 1.75rem; font-weight: 400; font-style: italic; color: #ffdf9e; }
main > header p { margin: 0.1rem 0 0.6rem; }
main > header dl { display: flex; justify-content: end; margin: 0; }
main > header dl div { width: 5.4rem; }
main > header dt { font-size: 0.68rem; letter-spacing: 0.08em; text-transform: uppercase; color: #c9b394; }
main > header dd { margin: 0; font-variant-numeric: tabular-nums; white-space: nowrap; }

main > footer { inset: auto 0 0; display: flex; flex-wrap: wrap; gap: 0.25rem 1.5rem; align-items: center; justify-content: space-between; padding: 0.6rem 1.5rem; }
main > footer p { flex: 1 1 18rem; margin: 0; font: italic 1.15rem/1.25 var(--font-heading); }
main > footer .controls { display: flex; flex-wrap: wrap; justify-content: center; gap: 0.25rem; margin-left: auto; }
main > footer .row { justify-content: center; pointer-events: auto; --gap: 0.25rem; }
main > footer select { width: auto; }
main > footer [aria-pressed="true"] { color: #ffdf9e; background: #e0a03038; }
main > footer [aria-disabled="true"] { opacity: 0.4; }

/* A notice stays until it's dismissed, so it keeps off the controls. */
.toasts { --toasts-inset: 1rem auto auto 1rem; }

/* A dialog's heading has the focus at first, but isn't a control. */
dialog h2:focus-visible { outline: none; }

main > [role="alert"] { position: fixed; inset: 45% 1rem auto; text-align: center; }

@media (max-width: 620px) {
  main > header { left: 0; padding: 1rem 0.5rem 2.5rem; text-align: center; background: linear-gradient(#100812d0, transparent); }
  main > header dl { justify-content: center; }
  main > footer { padding: 1rem 0.5rem; text-align: center; }
  main > footer p { flex-basis: 100%; }
  main > footer .controls { margin: auto; }
}

@media (max-width: 380px) {
  main > footer .row:last-child { --gap: 0px; }
}

/* A low window has no room to spare, so it keeps just the figures and the controls. */
@media (max-height: 500px) {
  main > header { padding: 0.3rem 0.75rem; background: none; font-size: 0.8rem; }
  main > header h1, main > header p { display: none; }
  main > footer { padding: 0 0.75rem; }
  main > footer p { font-size: 0.85rem; }
}
