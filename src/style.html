<style>
body { font: 11pt/1.35 system-ui, sans-serif; color: #111; max-width: 66em; margin: 2em auto; padding: 0 1em; }
h1 { font-size: 1.6em; margin: 0; }
table { border-collapse: collapse; width: 100%; }
th, td { padding: .2em .6em; text-align: left; vertical-align: top; }
thead th { border-bottom: 2px solid #111; }
tbody { border-bottom: 1px solid #777; break-inside: avoid; }
td[rowspan], td[rowspan] ~ td { border-top: 1px solid #ddd; }
td[rowspan], .number { white-space: nowrap; }
.number { text-align: right; font-variant-numeric: tabular-nums; }
small { display: block; font-weight: normal; color: #555; }
@media print { body { max-width: none; margin: 0; padding: 0; font-size: 9.5pt; } }
</style>
