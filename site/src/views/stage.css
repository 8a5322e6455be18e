.stage {
  position: relative;
  display: grid;
  place-items: center;
  container-type: size;
  overflow: hidden;
  background:
    radial-gradient(ellipse at 50% 45%, #fffdf6 0, #fffdf600 62%),
    repeating-linear-gradient(90deg, #dcebe0 0 2.2rem, #e7f1e6 2.2rem 4.4rem);
}

/* This lies over the part of the canvas that the picture is fitted to. */
.frame { position: relative; width: min(100cqw, 100cqh * 900 / 640); aspect-ratio: 900 / 640; pointer-events: none; }
.stage :global(canvas) { position: absolute; inset: 0; width: 100%; height: 100%; }
.stage :global(.overlay) { pointer-events: none; }
#stage { cursor: grab; touch-action: none; outline-offset: -4px; }

.tip {
  position: absolute;
  bottom: 0.5rem;
  left: 1rem;
  max-width: 9rem;
  margin: 0;
  color: #46635a;
  font-size: 0.85em;
  line-height: 1.25;
  pointer-events: none;
}

@media (max-width: 40rem) {
  .tip { display: none; }
}

@media (max-width: 62rem) {
  .stage { aspect-ratio: 900 / 760; max-height: 75dvh; width: 100%; }
}

#stage.holding { cursor: none; }

/* The ring shows how far the tool reaches. */
.ring {
  position: absolute;
  aspect-ratio: 1;
  translate: -50% -50%;
  border: 2px solid #fff;
  border-radius: 50%;
  box-shadow: 0 0 0 1px #0006, inset 0 0 0 1px #0004;
  pointer-events: none;
}

.ring :global(svg) {
  position: absolute;
  top: -0.7rem;
  right: -0.9rem;
  width: 1.9rem;
  height: 1.9rem;
  padding: 0.3rem;
  border-radius: 50%;
  background: var(--primary);
  color: #fff;
}

.ring.idle { display: none; }
.ring.idle :global(svg) { display: none; }

/* A keyboard has no cursor of its own, so it sees the ring beside the animal too. */
#stage:focus-visible ~ .frame .ring.idle { display: block; border-style: dashed; }

.ring.pressing { background: #fff3; }

.gone {
  position: absolute;
  top: 50%;
  left: 50%;
  width: min(22rem, 86%);
  padding: 1.1rem 1.3rem;
  translate: -50% -50%;
  border-radius: 1rem;
  background: var(--card-paper);
  box-shadow: 0 0.5rem 2rem #3b2a1440;
  text-align: center;
  pointer-events: none;
}

.gone p { margin: 0.4rem 0 0; }
