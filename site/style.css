@import "stet/look";
@palette { color: #4fd1c5; gray: cool }

html, body { margin: 0; height: 100%; overflow: hidden; background: #141d3d; }
main { position: fixed; inset: 0; }
canvas { position: fixed; inset: 0; width: 100%; height: 100%; touch-action: none; }
main > .alert { position: fixed; top: 45%; left: 50%; translate: -50% -50%; }
