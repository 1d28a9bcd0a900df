/* The Viewer also sets --paper-width and --paper-height here, which are the whole paper's size. */
.frame {
  /* The room that the lettering takes, which lettering.css keeps to and names.css keeps clear of: a
     line of it with its tick, and the strip of coordinates along the top or the left. */
  --line-room: 1.25rem;
  --strip-room: 1.5rem;

  /* The room that Stet's zoom buttons take in the bottom right corner. These are measured, with a
     little to spare. src/site_names.tests fails if the buttons outgrow them and cover a name. */
  --buttons-width: 7.25rem;
  --buttons-height: 2.625rem;

  /* calc() has no "if". Multiplying a length by this sends it far one way or the other by its sign,
     so a min() or a clamp() round it acts as a switch. */
  --switch: 10000;

  position: relative;
  overflow: hidden;
  border: 1px solid var(--border);
  border-radius: var(--radius);
  background: var(--card);
}

/* The whole drawing is fitted into the frame. --whole-unit below, --unit in lettering.css and `unit`
   in framing.as_drawn each work out the scale that this gives it.

   Left to itself, the browser rounds one side down and shrinks the other to match. Zooming in on a
   long project would turn that sliver into a gap between each line and its label. */
.frame :global(svg.drawing) {
  width: min(100cqw, 100cqh * var(--paper-width) / var(--paper-height) + 0.02px);
  height: min(100cqh, 100cqw * var(--paper-height) / var(--paper-width) + 0.02px);
}

/* The zoom's middle, from the middle of the picture. These aren't inherited, or each step of a drag
   would restyle every hole. */
@property --aim-x { syntax: "<percentage>"; inherits: false; initial-value: 0% }
@property --aim-y { syntax: "<percentage>"; inherits: false; initial-value: 0% }
@property --aim-scale { syntax: "<number>"; inherits: false; initial-value: 1 }

/* This takes back as much of the aim as would pull an edge of the picture inside the frame. A picture
   that's smaller than the frame stays in the middle. It eases whenever the Zoomable does.
   framing.as_drawn and --slack in lettering.css have to come to the same place. */
.picture {
  translate:
    calc(var(--aim-x) - clamp(
      min(0%, 50cqw / var(--aim-scale) - 50%), var(--aim-x), max(0%, 50% - 50cqw / var(--aim-scale))
    ))
    calc(var(--aim-y) - clamp(
      min(0%, 50cqh / var(--aim-scale) - 50%), var(--aim-y), max(0%, 50% - 50cqh / var(--aim-scale))
    ));
  transition: inherit;
}

/* names.css moves a site's name in the paper's units, and --per-pixel is how many of those make a
   pixel of the whole map. The tangent is the way that CSS has to divide one length by another. */
@property --whole-unit { syntax: "<length>"; inherits: false; initial-value: 1px }
@property --per-pixel { syntax: "<number>"; inherits: true; initial-value: 0 }
.picture {
  --whole-unit: min(100cqw / var(--paper-width), 100cqh / var(--paper-height));
  --per-pixel: tan(atan2(1px, var(--whole-unit)));
}
