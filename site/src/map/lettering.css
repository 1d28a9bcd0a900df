/* These are declared so that they're worked out once, and not for each label. */
@property --unit { syntax: "<length>"; inherits: true; initial-value: 0px }
@property --shift { syntax: "<length>"; inherits: true; initial-value: 0px }

/* lettering.stet has the narrowest letter at this font size. A line has to fit in --line-room,
   which viewer.css gives along with --strip-room and --switch. */
.lettering {
  position: absolute;
  inset: 0;
  container-type: size;
  contain: strict;
  font-size: 0.8125rem;
  font-variant-numeric: tabular-nums;
  line-height: 1.125rem;
  color: var(--muted-foreground);
  white-space: nowrap;
  pointer-events: none;
  user-select: none;
}

.lettering > div {
  /* One unit of the paper, on the screen. viewer.css fits the whole drawing in, and it's zoomed
     from there. */
  --unit: calc(var(--scale) * min(100cqw / var(--paper-width), 100cqh / var(--paper-height)));
}

.edge {
  /* The map goes only so far from the middle of the frame, as in viewer.css and framing.as_drawn. */
  --slack: max(0px, var(--paper) * var(--unit) / 2 - var(--centre));
  --shift: clamp(-1 * var(--slack), var(--at-rest) * var(--unit), var(--slack));

  position: absolute;
  overflow: clip;
  width: var(--edge);
  height: var(--strip-room);
}
.eastings { --edge: 100cqw; --centre: 50cqw; --paper: var(--paper-width) }

/* This edge reads upward, and stops short of the other. */
.northings {
  --edge: calc(100cqh - var(--line-room));
  --centre: 50cqh;
  --paper: var(--paper-height);

  top: 100%;
  rotate: -90deg;
  transform-origin: 0 0;
}

/* A label that would meet another, or be cut by an end of its edge, is pushed out of sight. */
.edge span {
  --place: calc(var(--centre) + var(--at) * var(--unit) - var(--shift));
  --to-end: min(var(--place), var(--edge) - var(--place));
  --has: min(var(--room) * var(--unit), 2 * max(var(--to-end), -1 * var(--to-end)));

  position: absolute;
  top: min(0px, (var(--has) - var(--need)) * var(--switch));
  left: calc(var(--centre) + var(--at) * var(--unit));
  padding: 0 0.1em 0.15em;
  translate: -50%;
  /* The image is a tick that points along the label's line. */
  background: linear-gradient(currentColor 0 0) bottom / 1px 0.3em no-repeat;
}

.edge span, .key {
  border-radius: 0.2em;
  background-color: color-mix(in srgb, var(--card) 85%, transparent);
}

.key {
  position: absolute;
  bottom: 0;
  left: var(--strip-room);
  display: flex;
  gap: 0.4em;
  align-items: baseline;
}
.bar {
  box-sizing: border-box;
  width: calc(var(--length) * var(--unit));
  height: 0.5em;
  border: 1.5px solid;
  border-top: 0;
}
.north { margin-left: 0.6em }
