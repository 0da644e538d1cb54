/* This stays in sight under the bar, which is 3.25rem high, however far the page is scrolled. */
.unsaved {
  position: sticky;
  top: 3.25rem;
  z-index: 9;
  max-width: none;
}
