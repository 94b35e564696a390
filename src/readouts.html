<style>
.reading { font-size: 11px; font-weight: bold; fill: #08602f; }
.reading-box { fill: #dcf5e3; stroke: #08602f; rx: 6px; }
.state { font-size: 11px; font-weight: bold; fill: #6a1fa0; }
.state-box { fill: #f2e6fb; stroke: #6a1fa0; }
</style>
