@import "stet/look";

@palette { color: #2f6b55; gray: warm }

.plates { display: grid; grid-template-columns: repeat(8, 1fr); background: #f7efdc }
