/* Unseen copies of every line give this its height. If what's being said did, the page would
   grow and shrink during a press, and move the picture under it. */
.advice-room { position: relative; display: grid; font: italic 1.1rem/1.35 var(--font-heading); }
.advice-room > span { grid-area: 1 / 1; visibility: hidden; }
.advice { position: absolute; inset: 0 0 auto; margin: 0; color: #3c4a2e; }
