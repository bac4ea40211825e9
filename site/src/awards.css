.stars { color: #b97f10; letter-spacing: 0.12em }

.medal { display: block; fill: var(--relief); filter: drop-shadow(0 1px 1px #33261d66) }
.gold { --metal: #f0c64e; --relief: #8f6410 }
.silver { --metal: #d9dde0; --relief: #66707a }
.bronze { --metal: #cf9160; --relief: #6b3a18 }
.ribbon { fill: #9c2f2a }
.milling { fill: none; stroke: var(--relief); stroke-width: 5; stroke-dasharray: 3.2 1.5 }
.face { fill: var(--metal) }
.ring { fill: none; stroke: var(--relief) }
