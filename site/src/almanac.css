/* On a phone, the flowers shrink to fit. */
.bouquet {
  display: inline-grid;
  grid-auto-flow: column;
  grid-auto-columns: minmax(0, 30px);
  gap: 2px;
  vertical-align: middle;
}

.bouquet > span { display: flex; border-radius: 50%; }
.bouquet :global(svg) { width: 100%; height: auto; }
.ringed { outline: 2px solid #35733c; outline-offset: -1px; }
small { display: block; white-space: normal; color: #62563f; }
