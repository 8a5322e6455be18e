.stage {
  position: relative;
  display: grid;
  place-items: center;
  container-type: size;
  overflow: hidden;
  background:
    radial-gradient(ellipse at 50% 45%, #fffdf6 0, #fffdf600 62%),
    repeating-linear-gradient(90deg, #dcebe0 0 2.2rem, #e7f1e6 2.2rem 4.4rem);
}

/* The picture is as large as fits, and keeps its shape. */
.frame { position: relative; width: min(100cqw, 100cqh * 900 / 640); aspect-ratio: 900 / 640; }
canvas { position: absolute; inset: 0; width: 100%; height: 100%; }
#stage { cursor: grab; touch-action: none; outline-offset: -4px; }

@media (max-width: 62rem) {
  .stage { aspect-ratio: 900 / 760; max-height: 75dvh; width: 100%; align-items: end; }
}
