canvas { display: block; width: 100% }

/* It has a layer of its own, so that the clay under it isn't painted again at each frame. */
.moving-skin { position: absolute; inset: 0; will-change: transform }
