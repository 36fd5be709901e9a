.frame { fill: #17120f; stroke: #62554a; }
.wood { fill: #bd6a3c; stroke: #62301a; }
.steel { fill: #d3dade; stroke: #707a80; }
.brass { fill: #e2b955; stroke: #9c7420; }
.bronze { fill: #b58a48; stroke: #644618; stroke-width: 1.5; }
.skin { fill: #f1e7d3; stroke: #9ba2a6; stroke-width: 3; }
.rod { fill: none; stroke: #dde3e6; stroke-width: 1.5; stroke-linecap: round; stroke-linejoin: round; }
.thick { stroke-width: 3.5; }
