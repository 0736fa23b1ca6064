import ./shopping
import ./views/counter { Counter }
import ./views/scene { Scene }
import ./views/standing { Standing }

view Page() {
  <div class="page dark">
    <header>
      <hgroup>
        <h1>"Meet Me at a Word"</h1><p>"Night market no. {shopping.day.market.number}"</p>
      </hgroup>
    </header>
    if shopping.day.visit is some(visit) {
      <main class="stall-{visit.stall.name}">
        <div class="booth"><Scene visit={visit}/><Counter visit={visit}/></div>
        <Standing visit={visit}/>
      </main>
    }
  </div>
}
