<style>
  body { font: 22pt/1.3 system-ui, sans-serif; max-width: 7in; margin: 0 auto }
  section { padding: 0.3in 0 }
  section + section { break-before: page }
  h1 { font-size: 52pt; line-height: 1.1; margin: 0 }
  h2 { font-size: 28pt; margin: 0 }
  p { margin: 8pt 0 }
  table { width: 100%; border-collapse: collapse }
  th, td { text-align: left; padding: 4pt 0; border-bottom: 1pt solid }
  td { font-size: 28pt }
  li { margin: 8pt 0 }
  .foods { columns: 2; font-size: 16pt; margin: 12pt 0 0 }
  .foods li { margin: 0; break-inside: avoid }
</style>
