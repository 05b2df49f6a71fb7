.vines {
  display: grid;
  grid-template-columns: repeat(auto-fill, minmax(min(19rem, 100%), 1fr));
  gap: 0.4rem;
  margin: 0;
  padding: 0;
  list-style: none;
}

li {
  position: relative;
  display: grid;
  grid-template-columns: auto 1fr auto;
  align-items: center;
  gap: 0 0.55rem;
  margin: 0;
  padding: 0.4rem 0.65rem 0.5rem;
  border: 1px solid #e8dcc6;
  border-radius: 12px;
  background: #fffdf8;
}

h2 { margin: 0; font-size: 1.15rem; }
h2 small { font-size: inherit; color: #857255; }
p { margin: 0; font-size: 0.82rem; line-height: 1.38; color: #62563f; }
.facts { grid-column: 2 / -1; }

.seeds { padding: 0.05rem 0.55rem; border-radius: 1rem; font-size: 0.82rem; color: #76684f; }
.seeds.ripe { background: #ffe9a8; color: #654108; font-weight: 600; }

.doing { font-weight: 600; color: #56508c; }
.doing.thriving { color: #2c6e34; }
.doing.troubled { color: #a8481a; }

button { position: absolute; inset: auto 0.35rem 0.3rem auto; color: #2375a6; }
button.needed { background: #2375a6; color: white; }
