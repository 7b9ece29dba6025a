<style>
text { font-family: system-ui, "Segoe UI", "Liberation Sans", sans-serif; dominant-baseline: central; text-rendering: geometricPrecision }
rect { stroke-width: 1.6 }
.words { font-family: Menlo, "DejaVu Sans Mono", "Liberation Mono", Consolas, monospace; text-anchor: middle }
.title { font-weight: 700; fill: #1f2937 }
.heading { font-size: 20px; font-weight: 700; fill: #1f2937 }
.note { font-size: 12px; letter-spacing: 1px; fill: #646b78 }
.arrow { fill: none; stroke-width: 3; stroke-linecap: round; stroke-linejoin: round }
.floor { fill: #fff }
.frame { fill: none; stroke: #c9ccd3 }
</style>
