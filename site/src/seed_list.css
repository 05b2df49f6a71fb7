.seed-list { display: grid; gap: 0.35rem; margin: 0; padding: 0; list-style: none; }

li {
  position: relative;
  margin: 0;
  padding: 0.35rem 0.4rem 0.4rem 2.8rem;
  border: 1px solid #e8dcc6;
  border-radius: 12px;
  background: #fffdf8;
}

li.vacant { border-style: dashed; background: none; color: #76684f; }
li > :global(svg) { position: absolute; inset: 0.45rem auto auto 0.5rem; }
h4 { margin: 0; font: 600 1.05rem/1.3 var(--font-heading); }
.genes, .notes { margin: 0; font-size: 0.82rem; color: #62563f; }
.top, .notes { display: flex; align-items: center; gap: 0.25rem 0.35rem; }
.top { justify-content: space-between; min-height: 1.7rem; }
.notes { flex-wrap: wrap; }
.notes:has(*) { margin-top: 0.25rem; }
.notes > :global(button) { margin-inline-start: auto; }
