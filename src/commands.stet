// Carries out a request for one tank, and returns the reply.
import ./protocol { Command, Query }
import ./reef { Reef }
import ./replies

pub fn answer(reef: Reef, query: Query) -> Text {
  match query {
    :status => replies.status(reef)
    :truth => replies.truth(reef)
  }
}

pub fn run(edit reef: Reef, command: Command) -> Text {
  match command {
    :run(minutes) => {
      for _ in 0..minutes { reef.pass_minute() }
      return replies.status(reef)
    }
    :set_evaporation(daily) => reef.set_evaporation(daily)
    :set_uptake(mineral, daily) => reef.set_uptake(mineral, daily)
    :stock_fresh(volume) => reef.stock_fresh(volume)
  }

  "ok"
}
