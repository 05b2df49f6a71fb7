.extras { display: flex; margin-inline: 0.5rem auto; }
.leaflet { width: min(44rem, 100vw - 1rem); max-width: none; }
header { display: flex; align-items: center; justify-content: space-between; }
h2 { margin: 0; font: italic 600 1.6rem var(--font-heading); color: #24512b; }

@media (max-width: 560px) {
  .extras { margin-inline: auto 0; }

  /* All four fit beside the title. */
  .extras > :global(button) { width: 2.4rem; min-width: 0; }
}
