<style>
text { font: 14px Georgia, 'Times New Roman', serif; fill: #4a3524; text-anchor: middle }
.title { font-size: 30px }
.heading { font-size: 20px }
.small { font-size: 12px; fill: #7a6450 }
.clear { fill: #4f7d28 }
.ragged { fill: #b06f00 }
.lost { fill: #c8402f }
.card { fill: #fffaf0; stroke: #e3d3b8 }
.grass { fill: #a9bd7e }
.wood { stroke: #c9a877; stroke-width: 7; stroke-linecap: round; fill: none }
.string { fill: none; stroke: #8c7b66; stroke-width: 1; vector-effect: non-scaling-stroke }
/* A non-scaling stroke can use up a browser's memory as its shape is squashed flat. */
.stretch { vector-effect: none }
.ring { fill: none; stroke: #16889a; stroke-width: 1.5; vector-effect: non-scaling-stroke }
.glow { fill: #ffd978; opacity: 0 }
/* Changing `order` keeps these on the same clock as the conkers. */
@keyframes marker { from { transform: translateX(0) } to { transform: translateX(var(--reach)); order: 1 } }
@keyframes glow { 0%, 100% { opacity: 1 } 2.5%, 97.5% { opacity: 0; order: 1 } }
</style>
<defs>
<radialGradient id="gloss" cx="0.35" cy="0.4" r="0.7">
<stop offset="0" stop-color="#d07a3a"/>
<stop offset="0.5" stop-color="#8f3d17"/>
<stop offset="1" stop-color="#4a1c0a"/>
</radialGradient>
<g id="conker">
<circle r="1" fill="url(#gloss)"/>
<ellipse cy="-0.66" rx="0.52" ry="0.28" fill="#e2c49a"/>
<ellipse cx="-0.42" cy="0.02" rx="0.12" ry="0.22" fill="#fff" opacity="0.4"/>
</g>
</defs>
