.daybar { display: flex; align-items: center; gap: 0.6rem; }
p { margin: 0; white-space: nowrap; font-weight: 600; font-variant-numeric: tabular-nums; }
.date { display: grid; gap: 0.25rem; min-width: 9.6rem; }
progress { width: 100%; height: 0.35rem; }
.primary { min-width: 9rem; }

.seed-total {
  display: flex;
  align-items: center;
  gap: 0.35rem;
  margin-inline: 0.6rem;
  padding: 0.35rem 0.8rem;
  border-radius: 2rem;
  background: #ffe9a8;
  color: #654108;
}

@media (max-width: 560px) {
  .daybar { display: grid; grid-template-columns: auto 1fr auto; width: 100%; }
  .date, .primary { grid-column: span 2; }
  .seed-total { margin-inline: 0; }
}
