.harvest {
  display: grid;
  grid-template-columns: minmax(0, 1fr);
  gap: 0.8rem;
  padding: 1rem 0.8rem;
  border: 1px solid #ecd596;
  border-radius: 14px;
  background: linear-gradient(#fff0c2, #fffdf8 9rem);
}

h2 { margin: 0; font: italic 600 1.65rem/1.15 var(--font-heading); color: #654108; }
.part { display: grid; grid-template-columns: minmax(0, 1fr); gap: 0.35rem; }
h3 { margin: 0; font: italic 600 1.3rem var(--font-heading); color: #654108; }
p { margin: 0; }
.named { display: flex; align-items: center; gap: 0.45rem; white-space: nowrap; }
.harvest :global(:is(td, th)) { padding-inline: 0.4rem; }
