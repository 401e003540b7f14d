canvas {
  display: block;
  width: 100%;
  height: clamp(13rem, min(44dvh, 56vw), 34rem);
  mask-image: linear-gradient(transparent, black 0.6rem);
}
