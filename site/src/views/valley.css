.valley { position: relative; container-type: inline-size; }
#map { position: absolute; inset: 0; width: 100%; height: 100%; background: #b7c98a; }
#sheet { width: 100cqw; aspect-ratio: 1000 / 520; }
.aiming { cursor: crosshair; }

/* A small map has no corner to spare, so the zoom buttons get a strip below it. */
@media (width < 1100px) {
  .valley { background: #f5eedc; }
  .valley :global(.zoomable) { padding-bottom: 48px; }
  #map { height: 52cqw; }
}
