@import "stet/look";

@palette { color: #5fd39a }

:root {
  --font-heading: "Iowan Old Style", "Palatino Linotype", Palatino, Georgia, "Liberation Serif", serif;
  --radius: 0.6rem;
  --night: #030b0e;
  --deep: #07161a;
  --glass: #0c2126;
  --veil: #06151ae0;
  --line: #1d3b40;
  --faint: #93b3b0;
  --lamp: #ffe6a8;
  --amber: #ffb84c;
}

/* Each trait has one color, wherever it's shown. */
.of-granddaughter { --tone: #ff9cb2 }
.of-daughter { --tone: #a5f078 }
.of-swimmer { --tone: #8fe3ff }

body {
  margin: 0;
  background: var(--night);
}

/* Nothing here can make the page scroll. A box whose overflow is only hidden would still scroll to
   follow the focus. */
main {
  position: relative;
  display: grid;
  grid-template-columns: minmax(320px, 1fr) minmax(0, 24rem);
  height: 100dvh;
  overflow: clip;
}

.eyepiece {
  position: relative;
  container-type: inline-size;
  overflow: clip;
}

.hint {
  margin: 0;
  color: var(--faint);
  font-size: 0.82rem;
}

/* Notices scroll before they'd reach the tools. The list sets a limit of its own inline. */
.toasts {
  --toasts-inset: 4.2rem auto auto 1rem;
  max-height: calc(100dvh - 9rem) !important;
  overflow-y: auto;
}

.toast {
  border-color: var(--line);
  background: var(--deep);
}

.toast[data-kind="success"] {
  color: var(--lamp);
}

/* On a phone, each control has a place of its own, and the camera keeps to the clearing between
   them. That has to be 224 pixels each way for the smallest mother to be 150 across. The hint's row
   holds two lines, so that the picture doesn't jump when the hint changes. */
@media (max-width: 760px), (max-height: 520px) {
  :root {
    --bench-height: clamp(25dvh, 100dvh - 24.5rem, 43dvh);
  }

  main {
    grid-template:
      [picture-start] "trail" auto
      "clearing" minmax(0, 1fr)
      "hint" minmax(2.8rem, auto)
      "dock" auto [picture-end]
      "bench" var(--bench-height)
      / [picture-start] minmax(0, 1fr) [picture-end];
  }

  .eyepiece {
    display: contents;
  }

  /* Notices lie over the bench, and scroll before they'd spill out of it. */
  .toasts {
    --toasts-inset: auto 0.5rem 0.25rem 0.5rem;
    width: auto;
    max-width: none;
    max-height: calc(var(--bench-height) - 0.25rem) !important;
  }
}

/* Held sideways, it has no height to spare, so the hint and the tools go under the bench. */
@media (max-height: 520px) and (min-width: 560px) {
  :root {
    --bench-width: min(24rem, 50vw);
    --bench-height: calc(100dvh - 7rem);
  }

  main {
    grid-template:
      [picture-start] "trail bench" auto
      "clearing bench" minmax(0, 1fr)
      "clearing hint" minmax(2.8rem, auto)
      "clearing dock" auto [picture-end]
      / [picture-start] minmax(0, 1fr) [picture-end] var(--bench-width);
    background: var(--night);
  }

  .toasts {
    --toasts-inset: 0.25rem 0.5rem auto auto;
    width: calc(var(--bench-width) - 1rem);
  }
}

/* Four notices have to fit on the shortest bench. */
@media (max-width: 760px) and (max-height: 680px), (max-height: 520px) {
  .toast {
    margin-top: 0.15rem;
    padding: 0.15rem 0.15rem 0.15rem 0.6rem;
    font-size: 0.8rem;
    line-height: 1.2;
  }
}
