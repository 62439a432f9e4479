svg { display: block; width: 100%; user-select: none }
.has-rope { touch-action: pinch-zoom }
