@import "stet/look";

@palette { color: #ffd23f; gray: cool }

:root {
  --radius: 10px;
  --font-size: 15px;
  --font-heading: "Avenir Next Condensed", "Arial Narrow", "Liberation Sans Narrow", "Roboto Condensed", sans-serif-condensed, sans-serif;
  --ink: #12161d;
  --panel: #1b212b;
  --raised: #272f3c;
  --chalk: #f4f1e8;
  --yellow: #ffd23f;
  --wind: #96e1ff;
}

html, body { background: var(--ink); }

/* Whatever takes the focus is scrolled clear of the sticky start button. */
html { scroll-padding-bottom: 90px; }

.page { max-width: 1480px; margin: 0 auto; padding: 10px 18px 28px; background: none; }

.masthead { display: flex; flex-wrap: wrap; gap: 6px 28px; align-items: center; margin-bottom: 10px; }
.actions { display: flex; gap: 2px; margin-left: auto; }

h1 { margin: 0; font: italic 700 1.8rem var(--font-heading); text-transform: uppercase; }
h1 em { color: var(--yellow); }

.course { display: grid; grid-template-columns: minmax(0, 1fr) 400px; grid-template-rows: auto 1fr; gap: 12px; align-items: start; padding: 0; }
.charts { display: grid; grid-template-columns: minmax(0, 1fr); gap: 12px; }

.panel { display: grid; grid-template-columns: minmax(0, 1fr); gap: 12px; padding: 14px; border-radius: var(--radius); background: var(--panel); }
.panel > header { display: flex; flex-wrap: wrap; gap: 8px; align-items: center; justify-content: space-between; }
.sidebar { grid-area: 1 / 2 / span 2; }

h2 { margin: 0; font: italic 700 1.35rem var(--font-heading); text-transform: uppercase; }

h3 { display: flex; flex-wrap: wrap; gap: 0 8px; align-items: baseline; justify-content: space-between; margin: 0 0 5px; font: 600 0.95rem var(--font-sans); }
h3 small { color: var(--muted-foreground); font-size: 0.78rem; font-weight: 400; }

input[type="range"] { width: 100%; min-width: 0; margin: 0; accent-color: var(--yellow); }

p { margin: 0; }

.go { min-height: 42px; font-size: 1rem; font-weight: 700; }

@media (max-width: 960px) {
  .page { padding: 8px 8px 24px; }
  .course { grid-template-columns: minmax(0, 1fr); grid-template-rows: none; }
  .sidebar { grid-area: auto; }
}

@media (max-width: 600px) {
  .masthead { gap: 2px; }
  .masthead [role="tablist"] { gap: 8px; justify-content: space-between; width: 100%; }
  .masthead [role="tab"] { gap: 2px; font-size: 0.84rem; }
}
