canvas { position: fixed; inset: 0; width: 100%; height: calc(100% - var(--toolbar-height)); touch-action: none; cursor: crosshair; }
.no-gpu { position: fixed; inset: 45% 0 auto; text-align: center; font-size: 1.3rem; }
