import ./art/looks { Block, look_for }
import ./art/patchwork { Patchwork }
import ./art/rosette { Rosette }

view Page() {
  <main class="flow">
    <h1 class="row"><Rosette ribbon={:best_of_show}/>"Quilt Show Ribbons"</h1>
    <div class="row">
      for number in 0..Block.all.size {
        <div style.width="13rem"><Patchwork look={look_for(number)}/></div>
      }
    </div>
  </main>
}
