// Keeps the forecast up with the tank. A crowded night takes many frames' time to work out, so
// that's done in a worker.
import worker
import ./game
import ./rules/colony { Colony }
import ./rules/forecast { Forecast }

data Report { basis: Colony, says: Forecast }

live basis = game.colony.without_trust()
var latest: Report? = none

// This may lag behind the sand, the current and the meals, but is never of another day or of other
// burrows. It's none from dusk until morning.
pub live expected: Forecast? = if game.is_day
    and @latest is some(report)
    and report.basis.day == @basis.day
    and report.basis.has_the_burrows_of(@basis) {
  report.says
} else {
  none
}

task follow_the_tank {
  restart on @basis

  catch_up()
}

// Each forecast is left to finish, so that a stream of changes can't hold up all of them.
action catch_up() {
  skip if running

  while @latest?.basis != @basis {
    now = copy @basis

    // The worker's script can't be loaded if the network has gone.
    says = await worker.run(() => forecast.of(now)) else forecast.of(now)
    @latest = Report { basis: now, says }
  }
}
