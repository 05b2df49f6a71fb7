.bouquet { display: inline-flex; gap: 2px; vertical-align: middle; }
