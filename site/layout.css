/* Where each part of the page goes, and what counts as a phone. No other sheet has a media query,
   and the code doesn't know a phone from any other window.

   A view's own sheet comes after this one, so a rule that has to override it begins with `main`. */

/* In a large window, the controls lie over the picture, and the bench is beside it. */

/* Nothing here can make the page scroll. A box whose overflow is only hidden would still scroll to
   follow the focus. */
main {
  position: relative;
  display: grid;
  grid-template-columns: minmax(320px, 1fr) minmax(0, 24rem);
  height: 100dvh;
  overflow: clip;
}

.eyepiece {
  position: relative;
  container-type: inline-size;
  overflow: clip;
}

/* The clearing is the part of the picture that the camera keeps its subject in. */
.eyepiece canvas,
.clearing { position: absolute; inset: 0 }

.trail { position: absolute; inset: 1rem 0 auto }
.suggestion { position: absolute; inset: auto 0 4.6rem }
.tray { position: absolute; inset: auto 0 1rem }

/* Notices scroll before they'd reach the tools. The list sets a limit of its own inline. */
.toasts {
  --toasts-inset: 4.2rem auto auto 1rem;
  max-height: calc(100dvh - 9rem) !important;
  overflow-y: auto;
}

/* A phone is any window up to 760 pixels wide or 520 high. There each control has a place of its
   own, and the clearing is between them. */
@media (max-width: 760px), (max-height: 520px) {
  :root {
    --bench-height: clamp(25dvh, 100dvh - 24.5rem, 43dvh);
    --dock-gap: 0.1rem;

    /* The water that the camera shows round a mother, in the drop's units, which layout.stet reads.
       It's only a little more than the longest fringe. The clearing then has to be 224 pixels each
       way for the smallest mother to be 150 across. */
    --camera-margin: 36;
  }

  /* The hint's row holds two lines, so that the picture doesn't jump when the hint changes. */
  main {
    grid-template:
      [picture-start] "trail" auto
      "clearing" minmax(0, 1fr)
      "hint" minmax(2.8rem, auto)
      "dock" auto [picture-end]
      "bench" var(--bench-height)
      / [picture-start] minmax(0, 1fr) [picture-end];
  }

  .eyepiece { display: contents }
  .eyepiece canvas { grid-area: picture }
  .clearing { grid-area: clearing }
  .trail { grid-area: trail }
  .suggestion { grid-area: hint }
  .tray { grid-area: dock }
  .bench { grid-area: bench }

  .trail,
  .suggestion,
  .tray { position: relative; inset: auto }

  main .trail {
    margin-top: 0.5rem;
  }

  main .trail button {
    padding-inline: 0.45rem;
    font-size: 0.85rem;
  }

  main .suggestion {
    align-self: end;
    margin-bottom: 0.2rem;
    max-width: calc(100% - 1rem);
    padding: 0.15rem 0.6rem;
    font-size: 0.85rem;
  }

  main .dock {
    margin-bottom: 0.5rem;
    padding: 0.3rem;
  }

  main .bench {
    border: solid var(--line);
    border-width: 1px 0 0;
  }

  /* Notices lie over the bench, and scroll before they'd spill out of it. */
  .toasts {
    --toasts-inset: auto 0.5rem 0.25rem 0.5rem;
    width: auto;
    max-width: none;
    max-height: calc(var(--bench-height) - 0.25rem) !important;
  }
}

/* A phone that's held sideways has no height to spare, so the hint and the tools go under the
   bench. */
@media (max-height: 520px) and (min-width: 560px) {
  :root {
    --bench-width: min(24rem, 50vw);
    --bench-height: calc(100dvh - 7rem);
  }

  main {
    grid-template:
      [picture-start] "trail bench" auto
      "clearing bench" minmax(0, 1fr)
      "clearing hint" minmax(2.8rem, auto)
      "clearing dock" auto [picture-end]
      / [picture-start] minmax(0, 1fr) [picture-end] var(--bench-width);
    background: var(--night);
  }

  main .bench {
    border-width: 0 0 1px 1px;
  }

  .toasts {
    --toasts-inset: 0.25rem 0.5rem auto auto;
    width: calc(var(--bench-width) - 1rem);
  }
}

/* On a short phone, the bench has given up some of its height to the picture or the tools. */
@media (max-width: 760px) and (max-height: 680px), (max-height: 520px) {
  main .bench {
    gap: 0.1rem;
    padding-top: 0.1rem;
  }

  main .bench > header { align-items: center }
  main .bench h1 { font-size: 1.2rem }
  main .bench hgroup p { display: none }

  /* Four notices have to fit on the shortest bench. */
  .toast {
    margin-top: 0.15rem;
    padding: 0.15rem 0.15rem 0.15rem 0.6rem;
    font-size: 0.8rem;
    line-height: 1.2;
  }
}

/* On a narrow bench, a touch screen's large tabs would put the last out of sight with their usual
   gaps. So they share out whatever room there is. */
@media (max-width: 400px), (max-height: 520px) and (min-width: 560px) {
  main .bench [role="tablist"] {
    gap: 0;
  }

  main .bench [role="tab"] {
    flex-grow: 1;
    justify-content: center;
    padding-inline: 0.25rem;
  }
}

/* The help lists the keys in three columns, where it's wide enough. */
@media (min-width: 761px) {
  .help .keys {
    display: grid;
    grid-auto-flow: column;
    grid-template: repeat(5, auto) / repeat(3, 1fr);
    column-gap: 1.5rem;
  }
}

/* A phone has no use for them, but a narrow or zoomed window may have only a keyboard. */
@media (max-width: 760px) and (hover: none) and (pointer: coarse) {
  .help .keys {
    display: none;
  }
}
