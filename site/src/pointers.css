.pad { cursor: crosshair; touch-action: none; }
