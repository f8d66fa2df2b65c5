.outline { width: 88%; height: 88%; fill: currentColor; shape-rendering: crispEdges }
.outline line { stroke: #3d8fd6; stroke-width: 0.4 }
