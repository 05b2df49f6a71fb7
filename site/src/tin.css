.hint { margin: 0; font-size: 0.88rem; color: #62563f; }
.good-until { font-size: 0.82rem; color: #62563f; }
