<style>
text { font-family: Arial, Helvetica, "Liberation Sans", sans-serif; fill: #1d232b; }
.title { font-size: 24px; font-weight: bold; }
.heading { font-size: 14px; font-weight: bold; }
.id { font-size: 13px; font-weight: bold; }
.plain { font-size: 12px; }
.quiet { font-size: 11px; fill: #555f6b; }
.reference { font-size: 12px; font-weight: bold; fill: #0b57b0; }
.share { font-size: 12px; font-weight: bold; fill: #a34a00; }
.paper { fill: #fff; }
.odd { fill: #f0f3f7; }
.even { fill: #f9fafc; }
.number { fill: #fff; stroke: #0b57b0; stroke-width: 1.5; }
.wire { stroke: #1d232b; stroke-width: 2; stroke-linecap: square; }
.positive { stroke: #c62828; stroke-width: 4; stroke-linecap: square; }
.chassis { stroke: #1d232b; stroke-width: 4; stroke-linecap: square; }
.dot { fill: #1d232b; }
.symbol { fill: none; stroke: #1d232b; stroke-width: 2; stroke-linecap: round; stroke-linejoin: round; }
.body { fill: #fff; }
.lit { fill: #fff3c4; }
.relay { fill: #dcebff; stroke: #0b57b0; }
.linkage { stroke-width: 1; stroke-dasharray: 2 3; }
.sleeve { stroke: #1d232b; stroke-width: 0.75; }
.black { fill: #1d232b; }
.brown { fill: #8a5226; }
.red { fill: #dd2c2c; }
.orange { fill: #f58a1f; }
.yellow { fill: #fada24; }
.green { fill: #239a47; }
.blue { fill: #2469d6; }
.violet { fill: #8e44c4; }
.grey { fill: #9aa0a6; }
.white { fill: #fff; }
.pink { fill: #f79ac0; }
</style>
