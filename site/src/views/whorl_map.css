.whorl-map { position: relative; max-width: 24rem; margin: 0 auto; }

/* This lies over a whorl's badge on the canvas. */
.pin { position: absolute; width: 7.5%; aspect-ratio: 1; translate: -50% -50%; border-radius: 50%; }

b {
  position: absolute;
  top: -0.55rem;
  right: -0.55rem;
  width: 1rem;
  border-radius: 50%;
  background: #fff;
  box-shadow: 0 0 0 1px #5b4630;
  font-size: 0.7rem;
  line-height: 1rem;
  text-align: center;
}
