.sightings { display: grid; grid-column: -2; justify-items: start; gap: 0.1rem }
.sighting { display: flex; flex-wrap: wrap; align-items: center; gap: 0 0.6rem }
.sighting label { margin: 0; color: var(--foreground); opacity: 1 }
.link { display: inline-flex; align-items: center; gap: 0.3rem; font-size: 0.85rem; text-decoration: none }
