// A stopwatch to run alongside the recording, so that the pad can fill in each event's time.
import icons { Icon }
import widgets/toasts
import ../../../share/match_time { MatchTime }
import ../../../share/terms { Terms }
import ./keys

pub helper stopwatch(terms: Terms) {
  // It read `set_to` at the moment `running_since`, which is none while it's paused.
  var set_to = Duration.from_ms(terms.from_minute * 60_000)
  var running_since: Moment? = none

  // What's being typed over it. That takes effect before the stopwatch is next read or moved.
  var typed: Text? = none

  var shown = MatchTime { seconds: terms.from_minute * 60 }
  pub var is_in_use = false
  pub live text = @typed else "{@shown}"
  pub live is_running = @running_since is not none
  pub live has_run_out = @shown.seconds >= terms.to_minute * 60

  fn elapsed() -> Duration {
    if @running_since is some(since) { @set_to + (Clock.now() - since) } else { @set_to }
  }

  // This asks the device's clock, since a browser slows the ticks while the recording has the
  // screen.
  fn reading() -> MatchTime {
    MatchTime {
      seconds: (elapsed().ms() / 1_000).clamp(terms.from_minute * 60, terms.to_minute * 60),
    }
  }

  // The time for an event that's happening now. There's none at the end of the match's clock, where
  // the stopwatch stops though the recording may go on.
  pub fn stamp() -> MatchTime? {
    finish_typing()
    now = reading()
    if now.seconds < terms.to_minute * 60 { now } else { none }
  }

  fn restart_from(time: Duration, is_to_run: Bool) {
    @set_to =
      Duration.from_ms(time.ms().clamp(terms.from_minute * 60_000, terms.to_minute * 60_000))
    @running_since = if is_to_run { Clock.now() } else { none }
    @shown = reading()
  }

  pub fn toggle() {
    finish_typing()
    @is_in_use = true
    restart_from(elapsed(), not @is_running)
  }

  pub fn type_over(entered: Str) { @typed = entered }

  pub fn finish_typing() {
    entered = @typed.take() else return
    if match_time.parse(entered) is some(time) {
      restart_from(Duration.from_ms(time.seconds * 1_000), @is_running)
    } else if not entered.is_blank() {
      toasts.show("“{entered}” isn't a time, so the stopwatch is back at {@shown}.", kind: :warning)
    }
  }

  pub fn nudge(by: Duration) {
    finish_typing()
    restart_from(elapsed() + by, @is_running)
  }

  task tick {
    run while @is_running

    while not @has_run_out {
      await sleep(200ms)
      @shown = reading()
    }

    restart_from(elapsed(), false)
  }
}

pub view Stopwatch(watch: stopwatch, on.toggle) {
  // Someone who came by Tab stays on the button, to press it again.
  fn nudge(by: Duration, click: PointerEvent) {
    watch.nudge(by)
    if click.click_count > 0 { keys.give_back() }
  }

  <div class="stopwatch" class.running={watch.is_running}>
    <input
      aria-label="Stopwatch"
      inputmode="numeric"
      data-never-store=""
      data-tip={if not watch.is_running { "Type a time here to set the stopwatch" }}
      readonly={watch.is_running}
      value={watch.text}
      on.input={watch.type_over(value)}
      on.blur={watch.finish_typing()}
      on.keydown={if event.key is "Enter" | " " { keys.give_back() }}
    />
    <button class="ghost small" aria-label="Back a second" on.click={nudge(-1s, event)}>
      "−1 s"
    </button>
    <button class="ghost small" aria-label="On a second" on.click={nudge(1s, event)}>"+1 s"</button>
    <button class="end" on.click={on.toggle()}>
      if watch.is_running {
        <Icon name={icons.pause}/> "Pause"
      } else {
        <Icon name={icons.play}/> "Start"
      }
    </button>
  </div>
}
