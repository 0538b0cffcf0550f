.valley { position: relative; container-type: inline-size; }
#map { position: absolute; inset: 0; width: 100%; height: 100%; background: #b7c98a; }
#sheet { width: 100cqw; aspect-ratio: 1000 / 520; }
.aiming { cursor: crosshair; }
