.jersey { display: inline-grid; flex: none; place-items: center; width: 22px; height: 22px; border-radius: 50%; color: var(--ink); font-size: 0.8rem; font-weight: 700; }

.wind-arrow { width: 16px; fill: none; stroke: var(--wind); stroke-width: 2.4; stroke-linecap: round; stroke-linejoin: round; }

.medal { display: inline-flex; }
.medal-gold { color: var(--yellow); }
.medal-silver { color: #cfd8e3; }
.medal-bronze { color: #dd9560; }
