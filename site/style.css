@import "stet/look";

@palette { color: #ffd23f; gray: cool }

:root {
  --radius: 10px;
  --font-size: 15px;
  --font-heading: "Avenir Next Condensed", "Arial Narrow", "Liberation Sans Narrow", "Roboto Condensed", sans-serif-condensed, sans-serif;
  --ink: #12161d;
  --panel: #1b212b;
  --raised: #272f3c;
  --chalk: #f4f1e8;
  --yellow: #ffd23f;
  --wind: #96e1ff;
}

html, body { background: var(--ink); }

.page { max-width: 1480px; margin: 0 auto; padding: 10px 18px 28px; background: none; }

.masthead { display: flex; flex-wrap: wrap; gap: 6px 28px; align-items: center; margin-bottom: 10px; }

h1 { margin: 0; font: italic 700 1.8rem var(--font-heading); text-transform: uppercase; }
h1 em { color: var(--yellow); }

.course { display: grid; grid-template-columns: minmax(0, 1fr) 400px; grid-template-rows: auto 1fr; gap: 12px; align-items: start; padding: 0; }
