<style>
@page { size: A4; margin: 15mm; }
body { font: 11pt sans-serif; max-width: 180mm; margin: 1em auto; }
h1 { font-size: 16pt; }
.fields { display: grid; grid-template-columns: 1fr 1fr; column-gap: 8mm; }
.fields span { border-bottom: 1px solid; padding-top: 5mm; }
table { border-collapse: collapse; width: 100%; }
th, td { border: 1px solid #777; padding: 1.2mm 2mm; text-align: left; }
tr, .card { break-inside: avoid; }
.wide { width: 30%; }
.mark { text-align: right; }
.card { border: 1px dashed #777; margin-bottom: 3mm; padding: 3mm 5mm; }
.card h2 { font-size: 11pt; margin: 0; }
.card ol { display: grid; grid-template-columns: repeat(auto-fit, minmax(38mm, 1fr)); gap: 2mm; list-style: none; margin: 3mm 0; padding: 0; font-size: 22pt; }
.card b { font-size: 12pt; }
</style>
