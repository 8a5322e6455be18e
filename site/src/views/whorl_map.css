.whorl-map { position: relative; isolation: isolate; max-width: 24rem; margin: 0 auto; }

/* This lies over a whorl's badge on the canvas. */
.pin { position: absolute; width: 7.5%; aspect-ratio: 1; translate: -50% -50%; border-radius: 50%; }
.pin.marked { z-index: 1; box-shadow: 0 0 0 2px #fff, 0 0 0 5px #d5232f; }
.pin.marked b { background: #d5232f; color: #fff; }

b {
  position: absolute;
  top: -0.55rem;
  right: -0.55rem;
  width: 1rem;
  border-radius: 50%;
  background: #fff;
  box-shadow: 0 0 0 1px #5b4630;
  font-size: 0.7rem;
  line-height: 1rem;
  text-align: center;
}
