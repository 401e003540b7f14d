canvas { display: block; width: 100%; height: clamp(15rem, min(44dvh, 60vw), 34rem); }
