.walls { display: grid; grid-template-columns: repeat(2, minmax(0, 1fr)); gap: 1.1rem; padding: 3px; }
.wall.real { padding: 0.8rem; border-radius: 0.8rem; background: repeating-linear-gradient(90deg, #dcb987 0 58px, #cfa972 58px 60px); box-shadow: 0 0 0 3px var(--wood); }
h3 { margin: 0 0 0.5rem; font-size: 1rem; line-height: 1.4rem; text-align: center; }
.screen h3 { font-family: inherit; text-transform: uppercase; }
.bays.few { grid-template-columns: repeat(2, minmax(0, 1fr)); }
.real .bay { position: relative; scroll-margin-top: 6.5rem; border-color: var(--wood); background: radial-gradient(#dfd0b0 1px, #fbf3df 1.5px) 0 0 / 11px 11px; }
.real .bay[aria-pressed="true"] { box-shadow: 0 0 0 2px var(--ink); }
.missed { padding-inline: 0.3rem; border-radius: 0.2rem; background: var(--brick); color: #fff; }
.customer { position: absolute; right: 4%; bottom: 1.7rem; width: 27%; height: auto; opacity: 0; transition: opacity 0.6s 0.3s; }
.customer.is-there { opacity: 1; transition: opacity 0.1s; }

@media (max-width: 1150px) {
  .bays { grid-template-columns: repeat(2, minmax(0, 1fr)); }
}

@media (max-width: 760px) {
  .walls { gap: 0.6rem; }
  .wall.real, .wall.screen { padding: 0.4rem; }
  .bays, .bays.few { grid-template-columns: minmax(0, 1fr); }
  h3 { font-size: 0.7rem; }
}
