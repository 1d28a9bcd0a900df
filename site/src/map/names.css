/* names.stet has the sizes of the letters in the larger of these two fonts. */
.site-name {
  font: italic 600 2.8px var(--font-heading);
  fill: var(--foreground);
  text-anchor: end;
  pointer-events: none;
}
.site-name.centred { text-anchor: middle }

@media screen and (max-width: 48rem) {
  .site-name { font-size: 3.6px }
}

/* The coordinates, the scale bar and the buttons keep their size, so on a large map or a small screen
   they reach past the margins. While the Viewer shows the whole map, a name that they'd cover is moved
   just clear of them. SiteName gives its edges, and viewer.css gives the rest of these variables. */
:global(.whole) .site-name {
  /* The name keeps above the buttons if it reaches their corner, and otherwise above the scale bar. */
  --by-buttons: calc(var(--right) - (50cqw - var(--buttons-width)) * var(--per-pixel));
  --foot: clamp(var(--line-room), var(--by-buttons) * var(--switch), var(--buttons-height));

  translate:
    clamp(
      (var(--strip-room) - 50cqw) * var(--per-pixel) - var(--left),
      0px,
      50cqw * var(--per-pixel) - var(--right)
    )
    clamp(
      (var(--strip-room) - 50cqh) * var(--per-pixel) - var(--top),
      0px,
      (50cqh - var(--foot)) * var(--per-pixel) - var(--bottom)
    );
}
