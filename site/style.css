@import "stet/look";
@palette { color: #4fc3d4 }

html, body { margin: 0; height: 100%; overflow: hidden; background: #04202b; }
canvas { position: fixed; inset: 0; width: 100%; height: 100%; touch-action: none; cursor: crosshair; }
.alert { position: fixed; margin: 1rem; }
