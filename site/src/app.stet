// A weight statement for an airliner's landing gear.
import ./store
import ./views/summary { Summary }

view Page() {
  <main class="app">
    <header class="masthead">
      <hgroup><h1>{store.current.name}</h1><p>"Landing gear weight statement"</p></hgroup>
    </header>
    <Summary/>
  </main>
}
