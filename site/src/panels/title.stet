import ../game
import ./help { Help }

pub view Title() {
  <section class="ticket title">
    <h1>"The Bicycle " <span>"Folds"</span> " Early"</h1>
    <p>
      "You have a train to catch, and a bicycle that would rather be luggage. "
      "Curbs shake its latches loose. Take the tight corners bent, and arrive folded."
    </p>
    <button class="primary" autofocus on.click={game.start(:monday)}>"Ride Monday"</button>
    <Help/>
  </section>
}
