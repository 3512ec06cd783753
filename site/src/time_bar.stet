// The tank's clock, and the buttons that hurry it or stop it.
import icons { Icon }
import ./game
import ./rules/clock
import ./rules/season
import ./timekeeping { Speed }

// Forecasts count from the hour that the clock shows, so that they add up with it.
live hour_shown = game.world.now - game.world.now % clock.minutes_per_hour
live molt_forecast = forecast()

live season_forecast =
  "{game.world.season().next().label} in {clock.span_text(season.minutes_left(@hour_shown))}"

fn forecast() -> Text {
  if game.world.is_molting() { return "Molting now" }
  wait = game.world.next_molt - @hour_shown
  if wait <= 0 { "About to molt" } else { "Molts in {clock.span_text(wait)}" }
}

pub view TimeBar() {
  <div class="time-bar">
    <div class="when">
      <strong class="season {game.world.season().name}">
        <Icon
          name={match game.world.season() {
            :spring => icons.flower
            :summer => icons.tree_palm
            :autumn => icons.leaf
            :winter => icons.snowflake
          }}
        />
        {game.world.season().label}
      </strong>
      <span class="next-season muted">{@season_forecast}</span>
    </div>
    <div class="when">
      <strong class="date">
        <Icon name={if clock.is_daytime(game.world.now) { icons.sun } else { icons.moon }}/>
        {clock.date_text(game.world.now)}
      </strong>
      <span class="forecast muted">{@molt_forecast}</span>
    </div>
    <div class="segmented" role="group" aria-label="Speed">
      for speed in Speed.all {
        <button
          aria-label={speed.label}
          data-tip={speed.label}
          aria-pressed={timekeeping.speed == speed}
          on.click={game.choose_speed(speed)}
        >
          <Icon
            name={match speed {
              :paused => icons.pause
              :normal => icons.play
              :fast => icons.fast_forward
            }}
          />
        </button>
      }
    </div>
    <button disabled={game.world.is_molting()} on.click={game.skip_to_molt()}>
      "Skip to molt"
    </button>
  </div>
}
