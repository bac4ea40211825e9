/* Its size is fixed, so that the tabs stay under the pointer from one drawer to the next. */
.cabinet {
  display: flex;
  flex-direction: column;
  gap: 8px;
  width: min(1000px, 94vw);
  max-width: none;
  height: min(820px, 94dvh);
  max-height: none;
}

.cabinet > :global(*) { flex: none; margin: 0 }
.cabinet > .drawer { flex: 1; min-height: 0; margin: 4px 0 0; padding: 0; overflow: auto }

header { display: flex; flex-wrap: wrap; gap: 2px 14px; align-items: baseline }
h2, .total, .surveyed { margin: 0 }
h2 { flex: none }
.total { flex: 1; color: var(--faint-ink) }
.surveyed { font-weight: 600 }

.shelves {
  display: grid;
  grid-template-columns: repeat(4, minmax(0, 1fr));
  gap: 12px;
  padding: 14px;
  border-radius: 6px;
  background: linear-gradient(100deg, #5b3a22, #74492a 40%, #563620);
  box-shadow: inset 0 0 0 3px #3d2514;
}

.niche {
  display: grid;
  gap: 4px;
  min-height: 200px;
  padding: 14px 10px 10px;
  border-radius: 90px 90px 3px 3px;
  background: #3a2414;
  box-shadow: inset 0 6px 16px #000000a0;
}

button.niche {
  background: radial-gradient(circle at 50% 40%, #fffaf0, #e6d3a8);
  box-shadow: inset 0 5px 14px #33261d80;
}

button.niche:hover { background: radial-gradient(circle at 50% 40%, white, #f4e3ba) }

.tag {
  display: grid;
  padding: 3px;
  border: 1px solid #b99b6b;
  background: var(--ivory);
  font-size: 0.88rem;
  line-height: 1.25;
  text-align: center;
}

.plates { display: grid; grid-template-columns: repeat(auto-fill, minmax(min(380px, 100%), 1fr)); gap: 12px }

.plate-card {
  display: grid;
  grid-template-columns: 34px 1fr;
  gap: 2px 12px;
  align-items: center;
  padding: 12px 14px 8px;
  border: 3px double var(--sepia);
  background: radial-gradient(#fdf8ea 45%, #efdfb9);
  text-align: start;
}

.plate-card:hover { background: var(--ivory) }
.title { display: grid; line-height: 1.25 }
.title small { color: var(--faint-ink) }
.five { display: grid; grid-column: 1 / -1; grid-template-columns: repeat(5, minmax(0, 1fr)) }

@media (max-width: 640px) {
  .cabinet { padding: 14px 12px }
  header { display: grid; grid-template-columns: 1fr auto }
  header button { grid-area: 1 / 2; justify-self: end }
  .shelves { grid-template-columns: repeat(2, minmax(0, 1fr)) }
}
