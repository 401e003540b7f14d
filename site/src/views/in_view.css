/* A scroll is rounded to whole pixels, and could stop with a sliver of either of these still hidden. */
#outcome, :global(.offer) { scroll-margin-block: 1px; }
