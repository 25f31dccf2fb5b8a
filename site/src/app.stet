// A puzzle in which a mother camel's chalk line is joined to her calf's.
import ./rules/dealer { deal }
import ./views/chalk_drawing { ChalkDrawing }

view Page() {
  <main class="light">
    <h1>"One Line for Two Camels"</h1>
    <ChalkDrawing number={0} knot={deal(:rug, :quarter_turn, 1).start} label="Your knot"/>
  </main>
}
