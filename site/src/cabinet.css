.cabinet { width: min(900px, 94vw); max-width: none }

header { display: flex; flex-wrap: wrap; gap: 2px 14px; align-items: baseline }
h2, .total { margin: 0 }
.total { flex: 1; color: var(--faint-ink) }

.shelves {
  display: grid;
  grid-template-columns: repeat(4, minmax(0, 1fr));
  gap: 12px;
  margin-top: 12px;
  padding: 14px;
  border-radius: 6px;
  background: linear-gradient(100deg, #5b3a22, #74492a 40%, #563620);
  box-shadow: inset 0 0 0 3px #3d2514;
}

.niche {
  display: grid;
  gap: 4px;
  min-height: 200px;
  padding: 14px 10px 10px;
  border-radius: 90px 90px 3px 3px;
  background: #3a2414;
  box-shadow: inset 0 6px 16px #000000a0;
}

button.niche {
  background: radial-gradient(circle at 50% 40%, #fffaf0, #e6d3a8);
  box-shadow: inset 0 5px 14px #33261d80;
}

button.niche:hover { background: radial-gradient(circle at 50% 40%, white, #f4e3ba) }

.tag {
  display: grid;
  padding: 3px;
  border: 1px solid #b99b6b;
  background: var(--plate);
  font-size: 0.88rem;
  line-height: 1.25;
  text-align: center;
}

@media (max-width: 640px) {
  .shelves { grid-template-columns: repeat(2, minmax(0, 1fr)) }
}
