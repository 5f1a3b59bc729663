import ./rules/days { Day }
import ./scene/fixtures
import ./scene/ground

var streets = Day.monday.town()

view Page() {
  <svg class="town" viewBox="0 -400 5040 3900" role="img" aria-label="The town, from above">
    <ground.Streets town={@streets} route={Day.monday.route()}/>
    <fixtures.Fixtures fixtures={@streets.fixtures}/>
  </svg>
}
