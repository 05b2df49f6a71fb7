.toolbar { display: flex; flex-wrap: wrap; align-items: center; gap: 0.5rem 0.8rem; }
.tools { display: flex; gap: 0.3rem; }
.tools button { gap: 0.3rem; padding-inline: 0.45rem; background: #fffdf8; box-shadow: inset 0 0 0 1px #ddd0b8; }
.tools button[aria-pressed="true"] { background: #e4f0d6; box-shadow: inset 0 0 0 2px #35733c; }
.allowance { margin: 0 auto 0 0; font-weight: 600; color: #6a5a44; }
.water { background: #d7edfa; color: #134d70; }

/* An unseen copy of Refit's longest label gives it its width. */
.refit::after { content: attr(data-longest); display: block; height: 0; visibility: hidden; }

.sample { height: 1.25rem; margin-inline: 0.2rem; border-radius: 3px; rotate: 25deg; }
.sample-pole { width: 6px; background: #865632; }
.sample-cane { width: 4px; background: #cba03a; }
.sample-string { width: 2px; background: #9c8a76; }

@media (max-width: 560px) {
  .tools { width: 100%; }
  .tools button {
    flex: auto;
    flex-direction: column;
    justify-content: space-between;
    gap: 0.15rem;
    padding: 0.4rem 0.2rem;
    font-size: 0.9rem;
  }
}
