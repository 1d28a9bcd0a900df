/* The zoom's middle, from the middle of the picture. These aren't inherited, or each step of a drag
   would restyle every hole. */
@property --aim-x { syntax: "<percentage>"; inherits: false; initial-value: 0% }
@property --aim-y { syntax: "<percentage>"; inherits: false; initial-value: 0% }
@property --aim-scale { syntax: "<number>"; inherits: false; initial-value: 1 }

/* This takes back as much of the aim as would pull an edge of the picture inside the frame. A picture
   that's smaller than the frame stays in the middle. It eases whenever the Zoomable does. */
.picture {
  translate:
    calc(var(--aim-x) - clamp(
      min(0%, 50cqw / var(--aim-scale) - 50%), var(--aim-x), max(0%, 50% - 50cqw / var(--aim-scale))
    ))
    calc(var(--aim-y) - clamp(
      min(0%, 50cqh / var(--aim-scale) - 50%), var(--aim-y), max(0%, 50% - 50cqh / var(--aim-scale))
    ));
  transition: inherit;
}
