.road-view { container-type: inline-size; position: relative; margin: 0; }

canvas { display: block; width: 100%; height: clamp(250px, 41vh, 440px); border-radius: var(--radius); }

figcaption { position: absolute; inset: 10px 10px auto; display: flex; flex-wrap: wrap; gap: 4px; justify-content: space-between; }

figcaption p {
  display: flex;
  gap: 8px;
  align-items: center;
  margin: 0;
  padding: 3px 10px;
  border-radius: 6px;
  background: rgb(18 22 29 / 0.85);
  font-size: 0.85rem;
}

.held-back { display: flex; flex-basis: 100%; justify-content: center; }
.held-back p { border: 2px solid; font-weight: 600; }

.key { position: absolute; bottom: 0; left: 50%; translate: -50%; padding: 1px 8px; border-radius: 6px 6px 0 0; background: rgb(18 22 29 / 0.85); font-size: 0.75rem; white-space: nowrap; }

/* The picture's corners are for riders who are out of view, so in a narrow one the key goes under it. */
@container (max-width: 640px) {
  .key { position: static; display: block; translate: none; background: none; text-align: center; }
}

@media (max-width: 600px) {
  canvas { height: 250px; }
  figcaption { inset: 6px 6px auto; }
  figcaption p { padding: 1px 8px; font-size: 0.78rem; }
}
