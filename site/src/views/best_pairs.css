#best-pairs { grid-template-columns: minmax(0, 1fr); max-width: 44rem; margin: 1rem auto 0; }
header { justify-content: space-between; }
.segmented button { height: auto; padding-block: 0.3rem; white-space: normal; }
.row-link { text-align: start; white-space: normal; overflow-wrap: anywhere; }
.advice { padding: 0.5rem 0.7rem; border-radius: 0.6rem; background: #fdf0c9; }
