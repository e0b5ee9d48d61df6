import ./rules/estate
import ./rules/carriers
import ./plane/placing

view Page() {
  <main class="flow narrow">
    <h1>"The Ever Roomier Paddies"</h1>
  </main>
}
