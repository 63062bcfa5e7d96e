/* A tablet has the menu in the top bar, as a desktop does, but less room for it. */
@media (width < 1080px) { .brand span { display: none } }
@media (48rem <= width < 960px) { nav :global(svg) { display: none } }
