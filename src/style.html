<style>
  body { font: 16px/1.5 system-ui, sans-serif; color: #1c2430; max-width: 50rem; margin: 2rem auto; padding: 0 1rem }
  header { border-bottom: 2px solid; padding-bottom: .5rem; font-weight: 600 }
  h2 { font-size: 1.15rem; margin-top: 2rem }
  nav { display: flex; flex-wrap: wrap; gap: 1.5rem; align-items: baseline; margin: 1.5rem 0 }
  table { border-collapse: collapse; width: 100%; font-variant-numeric: tabular-nums }
  th, td { text-align: left; padding: .3rem .6rem; border-bottom: 1px solid #d5dae1; overflow-wrap: anywhere }
  .numbers th, .numbers td { text-align: right }
  label, input { display: block }
  input { font: inherit; margin: .2rem 0 1rem; padding: .3rem; width: min(22rem, 90%) }
  button { font: inherit; padding: .3rem 1rem }
  [role=alert] { color: #a01818 }
  .outcome { border: 1px solid; padding: .6rem 1rem }
  .outcome strong { font-size: 1.3rem }
  .outcome.alarm { border-width: 6px }
  .alarm { color: #a01818; font-weight: 700 }
  strong.alarm, .alarm strong { text-transform: uppercase }
  @media print { nav { display: none } body { font-size: 11pt; margin: 0 } }
</style>
