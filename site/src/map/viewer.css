/* The zoom's middle, from the middle of the picture. These aren't inherited, or each step of a drag
   would restyle every hole. */
@property --aim-x { syntax: "<percentage>"; inherits: false; initial-value: 0% }
@property --aim-y { syntax: "<percentage>"; inherits: false; initial-value: 0% }
@property --aim-scale { syntax: "<number>"; inherits: false; initial-value: 1 }

/* This takes back as much of the aim as would pull an edge of the picture inside the frame. A picture
   that's smaller than the frame stays in the middle. It eases whenever the Zoomable does. */
.picture {
  translate:
    calc(var(--aim-x) - clamp(
      min(0%, 50cqw / var(--aim-scale) - 50%), var(--aim-x), max(0%, 50% - 50cqw / var(--aim-scale))
    ))
    calc(var(--aim-y) - clamp(
      min(0%, 50cqh / var(--aim-scale) - 50%), var(--aim-y), max(0%, 50% - 50cqh / var(--aim-scale))
    ));
  transition: inherit;
}

/* A site's name is moved in the paper's units, and this is how many of those make a pixel of the
   whole map. The tangent is the way that CSS has to divide one length by another. */
@property --whole-unit { syntax: "<length>"; inherits: false; initial-value: 1px }
@property --per-pixel { syntax: "<number>"; inherits: true; initial-value: 0 }
.picture {
  --whole-unit: min(100cqw / var(--paper-width), 100cqh / var(--paper-height));
  --per-pixel: tan(atan2(1px, var(--whole-unit)));
}

/* The coordinates, the scale bar and the buttons keep their size, so on a large map or a small screen
   they reach past the margins. A name that they'd cover is moved just clear of them. */
.whole :global(.site-name) {
  --by-buttons: calc(var(--right) - (50cqw - 7.25rem) * var(--per-pixel));
  --foot: clamp(1.25rem, var(--by-buttons) * 10000, 2.625rem);

  translate:
    clamp(
      (1.5rem - 50cqw) * var(--per-pixel) - var(--left),
      0px,
      50cqw * var(--per-pixel) - var(--right)
    )
    clamp(
      (1.5rem - 50cqh) * var(--per-pixel) - var(--top),
      0px,
      (50cqh - var(--foot)) * var(--per-pixel) - var(--bottom)
    );
}
