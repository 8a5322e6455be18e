#best-pairs { grid-template-columns: minmax(0, 1fr); max-width: 44rem; margin: 1rem auto 0; }
header { justify-content: space-between; }
.segmented { max-width: 100%; }
.segmented button { flex: 1 1 auto; min-width: 0; height: auto; padding: 0.3rem 0.6rem; white-space: normal; }
.advice { padding: 0.5rem 0.7rem; border-radius: 0.6rem; background: #fdf0c9; }
