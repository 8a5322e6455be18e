.stud-book { display: grid; grid-template-columns: 24rem minmax(0, 1fr); align-items: start; gap: 1rem; }
#contents { grid-template-columns: minmax(0, 1fr); }
.listings { max-height: max(16rem, 100dvh - 21rem); }

@media (max-width: 50rem) {
  .stud-book { grid-template-columns: minmax(0, 1fr); }
  .listings { max-height: 14rem; }
}
