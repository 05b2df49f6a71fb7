dl { display: block; margin: 0; }
dt { font: italic 600 1.15rem var(--font-heading); color: #24512b; }
dd { margin: 0.1rem 0 0.7rem; }
