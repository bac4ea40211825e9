.found { display: grid; grid-template-columns: 40px 1fr; gap: 8px; align-items: center }
