.story { --chart-height: 10rem; --mistakes-height: 9.5rem; display: grid; grid-template-columns: minmax(0, 1fr) 27rem; gap: 1.1rem; }
.real-line { fill: none; stroke: #c9772b; stroke-width: 2.4; }
.legend { display: flex; flex-wrap: wrap; gap: 0.2rem 1.2rem; margin: 0.5rem 0 0; padding: 0; font-size: 0.8rem; list-style: none; }
.legend li { margin: 0; }
.legend li::before { content: ""; display: inline-block; width: 1.1rem; margin-right: 0.35rem; vertical-align: middle; }
.for-record::before { border-top: 2px solid var(--record); }
.for-shelf::before { border-top: 3px solid #c9772b; }
.for-phantom::before { border-top: 0.8rem solid #f3d3ca; }
.for-count::before { border-top: 2px dotted #4d78b8; }

@media (max-width: 1000px) {
  .story { grid-template-columns: minmax(0, 1fr); }

  /* The list of mistakes grows and shrinks as the replay runs, which mustn't move what's below it. */
  .sheet { min-height: 17.5rem; }
}
