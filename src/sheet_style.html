<style>
  body { font: 20pt/1.3 sans-serif; max-width: 42em; margin: 0.8em auto; padding: 0 0.6em; }
  h1 { font-size: 26pt; margin: 0 0 0.4em; }
  section { border-top: 3pt solid; padding: 0.4em 0 0.5em; break-inside: avoid; }
  h2 { font-size: 36pt; margin: 0; display: flex; justify-content: space-between; gap: 0.5em; }
  h2::after { content: ""; flex: none; width: 0.9em; height: 0.9em; border: 3pt solid; }
  p { margin: 0.15em 0; overflow-wrap: anywhere; }
  footer { border-top: 3pt solid; padding-top: 0.5em; break-inside: avoid; }
</style>
