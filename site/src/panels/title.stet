import ../game
import ../records
import ../rules/clock { seconds_text }
import ../rules/days { Day }
import ../touch { Button }
import ./help { Help }
import ./stars { Stars }

pub view Title() {
  live next = records.logbook.next_day()

  <section class="ticket title">
    <h1>"The Bicycle " <span>"Folds"</span> " Early"</h1>
    <p>
      "You have a train to catch, and a bicycle that would rather be luggage. "
      "Curbs shake its latches loose. Take the tight corners bent, and arrive folded."
    </p>
    <Button class="primary start" autofocus on.press={game.start(@next)}>
      "Ride {@next.label}"
    </Button>
    <ul class="timetable" aria-label="Timetable">
      for day in Day.all { <li><Departure day={day}/></li> }
    </ul>
    <Help/>
  </section>
}

view Departure(day: Day) {
  live best = records.logbook.best(day)

  <Button class="plain day-{day.name}" on.press={game.start(day)}>
    <b>{day.label[..3]}</b>
    <span>{day.title}</span>
    <small>
      if @best is some(best) { "{seconds_text(best.ticks_to_spare)} s spare" }
    </small>
    <Stars day={day} logbook={records.logbook}/>
  </Button>
}
