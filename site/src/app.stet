// A weight statement for an airliner's landing gear.
import widgets/tooltips
import ./store
import ./views/balance_panel { BalancePanel }
import ./views/breakdown { Breakdown }
import ./views/summary { Summary }

view Page() {
  <main class="app">
    <header class="masthead">
      <hgroup><h1>{store.current.name}</h1><p>"Landing gear weight statement"</p></hgroup>
    </header>
    <Summary/>
    <div class="workspace"><Breakdown/><BalancePanel/></div>
    <tooltips.Tooltips/>
  </main>
}
