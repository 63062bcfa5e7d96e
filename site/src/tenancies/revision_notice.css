.revisions { max-width: none }
p { margin: 0 }
ul { margin: 0.4rem 0 0; padding-inline-start: 1.2rem; overflow-wrap: anywhere }
