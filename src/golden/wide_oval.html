<!doctype html>
<meta charset="utf-8">
<title>Tube cutting templates</title>
<style>
@page { margin: 12mm }
body { font: 10pt sans-serif }
h2 { font-size: 12pt; margin: 8mm 0 2mm }
td { padding: 0 6mm 0 0 }
section, svg { break-inside: avoid }
.scale { box-sizing: border-box; width: 100mm; height: 3mm; border: 0.2mm solid; border-top: none }
svg { margin: 3mm 3mm 0 0; overflow: visible }
polygon, line { fill: none; stroke: black; stroke-width: 0.1 }
.base { stroke-dasharray: 1 1 }
text { font-size: 2.6px }
</style>

<h1>Tube cutting templates</h1>
<p>Print at 100%, and check that the bar below is 100 mm long. Cut each template out, and wrap it
printed side out with the curve toward the end of the tube. Keep a tube's two seams in line, and
file straight through the wall. Lengths are in millimeters. On an oval end, set the marks on the oval's axes: the left and right marks across
its width, and the other two across its height. These templates are drawn for paper that is 0.3 mm thick.</p>
<div class="scale"></div>
<p><strong>down_tube, rear end is 190.749 mm wide, which is too wide for upright A4. Print it sideways or on a larger sheet, at full size.</strong></p>
<section>
<h2>shell, 57 diameter</h2>
<table>
<tr><td>length, tip to tip</td><td>100.000</td></tr>
<tr><td>right end</td><td>square</td></tr>
<tr><td>left end</td><td>square</td></tr>
</table>
</section>
<section>
<h2>head_tube, 36 diameter</h2>
<table>
<tr><td>length, tip to tip</td><td>150.000</td></tr>
<tr><td>bottom end</td><td>square</td></tr>
<tr><td>top end</td><td>square</td></tr>
</table>
</section>
<section>
<h2>seat_tube, 28.6 diameter</h2>
<table>
<tr><td>length, tip to tip</td><td>514.847</td></tr>
<tr><td>between base lines</td><td>511.500</td></tr>
<tr><td>between cuts, rear</td><td>514.847</td></tr>
<tr><td>between cuts, left</td><td>511.500</td></tr>
<tr><td>between cuts, front</td><td>514.847</td></tr>
<tr><td>between cuts, right</td><td>511.500</td></tr>
<tr><td>bottom end</td><td>mitered to shell</td></tr>
<tr><td>top end</td><td>square</td></tr>
<tr><td>saw off stock, bottom</td><td>0.000</td></tr>
<tr><td>butt remaining, bottom</td><td>116.653</td></tr>
<tr><td>saw off stock, top</td><td>120.153</td></tr>
</table>
<svg width="94.792mm" height="27.347mm" viewBox="-2.000 -5.347 94.792 27.347">
<polygon points="0,20.000 0.000,-3.347 22.698,0.000 45.396,-3.347 68.094,0.000 90.792,-3.347 90.792,20.000"/>
<line class="base" x1="0" y1="0" x2="90.792" y2="0"/>
<line x1="0.000" y1="-3.347" x2="0.000" y2="12"/>
<text x="1.000" y="6">rear</text>
<line x1="22.698" y1="0.000" x2="22.698" y2="12"/>
<text x="23.698" y="6">left</text>
<line x1="45.396" y1="-3.347" x2="45.396" y2="12"/>
<text x="46.396" y="6">front</text>
<line x1="68.094" y1="0.000" x2="68.094" y2="12"/>
<text x="69.094" y="6">right</text>
<text x="1" y="18.000">seat_tube, bottom end</text>
</svg>
</section>
<section>
<h2>down_tube, 31.8 diameter</h2>
<table>
<tr><td>length, tip to tip</td><td>592.806</td></tr>
<tr><td>between base lines</td><td>555.625</td></tr>
<tr><td>between cuts, top</td><td>573.923</td></tr>
<tr><td>between cuts, left</td><td>577.779</td></tr>
<tr><td>between cuts, bottom</td><td>572.316</td></tr>
<tr><td>between cuts, right</td><td>577.779</td></tr>
<tr><td>rear end</td><td>mitered to shell and seat_tube</td></tr>
<tr><td>front end</td><td>mitered to head_tube</td></tr>
<tr><td>oval, rear</td><td>50 tall, 70 wide</td></tr>
</table>
<svg width="194.749mm" height="40.691mm" viewBox="-2.000 -18.691 194.749 40.691">
<polygon points="0,20.000 0.000,0.000 47.687,-3.244 95.375,-16.691 143.062,-3.244 190.749,0.000 190.749,20.000"/>
<line class="base" x1="0" y1="0" x2="190.749" y2="0"/>
<line x1="0.000" y1="0.000" x2="0.000" y2="12"/>
<text x="1.000" y="6">top</text>
<line x1="47.687" y1="-3.244" x2="47.687" y2="12"/>
<text x="48.687" y="6">left</text>
<line x1="95.375" y1="-16.691" x2="95.375" y2="12"/>
<text x="96.375" y="6">bottom</text>
<line x1="143.062" y1="-3.244" x2="143.062" y2="12"/>
<text x="144.062" y="6">right</text>
<text x="1" y="18.000">down_tube, rear end</text>
</svg>
<svg width="104.845mm" height="44.490mm" viewBox="-2.000 -22.490 104.845 44.490">
<polygon points="0,20.000 0.000,-18.298 25.211,-18.910 50.423,0.000 75.634,-18.910 100.845,-18.298 100.845,20.000"/>
<line class="base" x1="0" y1="0" x2="100.845" y2="0"/>
<line x1="0.000" y1="-18.298" x2="0.000" y2="12"/>
<text x="1.000" y="6">top</text>
<line x1="25.211" y1="-18.910" x2="25.211" y2="12"/>
<text x="26.211" y="6">right</text>
<line x1="50.423" y1="0.000" x2="50.423" y2="12"/>
<text x="51.423" y="6">bottom</text>
<line x1="75.634" y1="-18.910" x2="75.634" y2="12"/>
<text x="76.634" y="6">left</text>
<text x="1" y="18.000">down_tube, front end</text>
</svg>
</section>
<section>
<h2>top_tube, 28.6 diameter</h2>
<table>
<tr><td>length, tip to tip</td><td>522.595</td></tr>
<tr><td>between base lines</td><td>500.280</td></tr>
<tr><td>between cuts, top</td><td>505.931</td></tr>
<tr><td>between cuts, left</td><td>522.234</td></tr>
<tr><td>between cuts, bottom</td><td>506.184</td></tr>
<tr><td>between cuts, right</td><td>522.234</td></tr>
<tr><td>rear end</td><td>mitered to seat_tube</td></tr>
<tr><td>front end</td><td>mitered to head_tube</td></tr>
<tr><td>saw off stock, rear</td><td>57.077</td></tr>
<tr><td>butt remaining, rear</td><td>60.140</td></tr>
<tr><td>saw off stock, front</td><td>20.328</td></tr>
<tr><td>butt remaining, front</td><td>60.140</td></tr>
</table>
<svg width="94.792mm" height="36.783mm" viewBox="-2.000 -14.783 94.792 36.783">
<polygon points="0,20.000 0.000,-5.651 22.698,-12.687 45.396,0.000 68.094,-12.687 90.792,-5.651 90.792,20.000"/>
<line class="base" x1="0" y1="0" x2="90.792" y2="0"/>
<line x1="0.000" y1="-5.651" x2="0.000" y2="12"/>
<text x="1.000" y="6">top</text>
<line x1="22.698" y1="-12.687" x2="22.698" y2="12"/>
<text x="23.698" y="6">left</text>
<line x1="45.396" y1="0.000" x2="45.396" y2="12"/>
<text x="46.396" y="6">bottom</text>
<line x1="68.094" y1="-12.687" x2="68.094" y2="12"/>
<text x="69.094" y="6">right</text>
<text x="1" y="18.000">top_tube, rear end</text>
</svg>
<svg width="94.792mm" height="33.532mm" viewBox="-2.000 -11.532 94.792 33.532">
<polygon points="0,20.000 0.000,0.000 22.698,-9.267 45.396,-5.904 68.094,-9.267 90.792,0.000 90.792,20.000"/>
<line class="base" x1="0" y1="0" x2="90.792" y2="0"/>
<line x1="0.000" y1="0.000" x2="0.000" y2="12"/>
<text x="1.000" y="6">top</text>
<line x1="22.698" y1="-9.267" x2="22.698" y2="12"/>
<text x="23.698" y="6">right</text>
<line x1="45.396" y1="-5.904" x2="45.396" y2="12"/>
<text x="46.396" y="6">bottom</text>
<line x1="68.094" y1="-9.267" x2="68.094" y2="12"/>
<text x="69.094" y="6">left</text>
<text x="1" y="18.000">top_tube, front end</text>
</svg>
</section>
