<style>
@page { margin: 0 }
body { margin: 0 }
svg { display: block; margin: 0 auto }
section { break-inside: avoid }
section + section { break-before: page }
@media print { svg { max-width: 100%; max-height: 100vh } }
@media screen { body { background: #d8d3c8 } section { margin: 8mm 0 } }
</style>
