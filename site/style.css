@import "stet/look";
@import "./layout.css";

@palette { color: #5fd39a }

:root {
  --font-heading: "Iowan Old Style", "Palatino Linotype", Palatino, Georgia, "Liberation Serif", serif;
  --radius: 0.6rem;
  --night: #030b0e;
  --deep: #07161a;
  --glass: #0c2126;
  --veil: #06151ae0;
  --line: #1d3b40;
  --faint: #93b3b0;
  --lamp: #ffe6a8;
  --amber: #ffb84c;
}

/* Each trait has one color, wherever it's shown. */
.of-granddaughter { --tone: #ff9cb2 }
.of-daughter { --tone: #a5f078 }
.of-swimmer { --tone: #8fe3ff }

body {
  margin: 0;
  background: var(--night);
}

.hint {
  margin: 0;
  color: var(--faint);
  font-size: 0.82rem;
}

.toast {
  border-color: var(--line);
  background: var(--deep);
}

.toast[data-kind="success"] {
  color: var(--lamp);
}
