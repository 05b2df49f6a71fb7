.hint { margin: 0; font-size: 0.88rem; color: #62563f; }
