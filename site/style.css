@import "stet/look";
@palette { color: #4fd1c5; gray: cool }

html, body { margin: 0; height: 100%; overflow: hidden; background: #141d3d; }
main { position: fixed; inset: 0; }
canvas { position: fixed; inset: 0; width: 100%; height: 100%; touch-action: none; cursor: grab; }
main > .alert { position: fixed; top: 45%; left: 50%; translate: -50% -50%; }
canvas.carves { cursor: crosshair; }
canvas.holds { cursor: grabbing; }

.panel {
  padding: 0.4rem;
  border: 1px solid #ffffff1c;
  border-radius: 0.9rem;
  background: #11162ccc;
  backdrop-filter: blur(10px);
}

main > footer {
  position: fixed;
  inset: auto 0 0.75rem;
  display: grid;
  gap: 0.5rem;
  justify-items: center;
  pointer-events: none;
}
main > footer .panel { --gap: 0.25rem; justify-content: center; pointer-events: auto; }
.hint { margin: 0 3.5rem; padding: 0.1rem 0.7rem; border-radius: 0.7rem; font-size: 0.82rem; text-align: center; color: #c9cdea; background: #11162ca0; }
