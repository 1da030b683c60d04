import ./drawing/wall { Wall }
import ./store

view Page() {
  <main>
    <h1>"Basement Rack Layout"</h1>
    <Wall planned={store.planned} entries={store.entries}/>
  </main>
}
