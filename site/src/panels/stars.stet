import icons { Icon }
import ../rules/days { Day }
import ../rules/logbook { Catch, Logbook, Star, has_star }

// A day's three stars in a row.
pub view Stars(day: Day, logbook: Logbook) {
  count = Star.all.count(star => logbook.has_earned(day, star))

  <span class="stars" role="img" aria-label="{count} of 3 stars">
    for star in Star.all { <Badge is_won={logbook.has_earned(day, star)}/> }
  </span>
}

// The three stars, with what each one takes.
pub view Goals(day: Day, caught: Catch?) {
  <ul class="goals">
    for star in Star.all {
      is_won = has_star(day, caught, star)
      <li class.won={is_won}>
        <Badge is_won={is_won}/>
        <span class="sr-only">
          if is_won { "Won: " } else { "Not won: " }
        </span>
        match star {
          :caught => "Catch the train"
          :brisk => "Have {day.brisk} seconds to spare"
          :ideal => "Fold up just as you slide in, without a crash"
        }
      </li>
    }
  </ul>
}

view Badge(is_won: Bool) {
  <span class="star" class.lit={is_won}><Icon name={icons.star}/></span>
}
