import ./controls { Status, Tools }
import ./stage { Stage }

view Page() {
  <main class="dark">
    <header><h1>"Airways " <em>"by the Numbers"</em></h1></header>
    <div class="stage"><Stage/></div>
    <aside>
      <Status/>
      <Tools/>
    </aside>
  </main>
}
