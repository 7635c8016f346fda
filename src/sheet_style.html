<style>
@page { margin: 12mm }
body { font: 10pt sans-serif }
h2 { font-size: 12pt; margin: 8mm 0 2mm }
td { padding: 0 6mm 0 0 }
section, svg { break-inside: avoid }
.scale { box-sizing: border-box; width: 100mm; height: 3mm; border: 0.2mm solid; border-top: none }
svg { margin: 3mm 3mm 0 0; overflow: visible }
polygon, line { fill: none; stroke: black; stroke-width: 0.1 }
.base { stroke-dasharray: 1 1 }
text { font-size: 2.6px }
</style>
