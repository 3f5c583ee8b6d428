// Draws runs of what a logger does, and compares the pad with what they meant. Keys are pressed
// wherever the focus happens to be, since a logger doesn't look.
import test_tabs { BrowserTab }
import server/scenarios { wait }
import ../share/match_time { MatchTime }
import ../share/sports { Kind }
import ./main { play }
import ./testing/logger { Correction, correct, listed_events, log_by_pad, open_lions, press_keys }

with scenarios, test_tabs

const first_event = "0:30 Carry 9"

type Digit = Int where 1 <= it <= 9
type Pick = carry_key | tackle_key | tackle_button

type Aside = nudge_on | start_or_pause | correct(Correction)

// What's typed over the stopwatch, and what the logger does straight afterward.
type Typing = a_time | not_a_time
type Next = enter | space | pick(Pick) | aside(Aside)

type Step =
  | pick(Pick)
  | digit(Digit)
  | enter
  | time_first
  | shirt_first(Digit)
  | space
  | aside(Aside)
  | type_over(Typing, Next)

type Steps = List<Step> where it.size <= 12

// The stopwatch and the event in hand, as the logger thinks of them, and what they have logged.
data Meant {
  seconds: Int = 0,
  is_running: Bool = false,
  was_started: Bool = false,
  typed_time: Text? = none,
  stamp: Text = "",
  kind: Kind? = none,
  shirt: Text = "",
  logged: List<Text> = [first_event],
}

fn Meant.time(self) -> Text { @typed_time else @stamp }

fn Meant.watch(self) -> Text { "{MatchTime { seconds: @seconds }}" }

// A step that would make no sense to the logger just now is left out.
fn Meant.take_step(edit self, tab: BrowserTab, step: Step) {
  match step {
    :pick(how) => {
      if not @was_started { @take_step(tab, :time_first) }
      match how {
        :carry_key => tab.press("c")
        :tackle_key => tab.press("t")
        :tackle_button => tab.click("Tackle")
      }

      if @kind is not none { @shirt = "" }
      @kind = if how is :carry_key { Kind.carry } else { Kind.tackle }
      if @was_started { @stamp = @watch() }
    }
    :digit(digit) => if @kind is not none and @shirt.size < 2 {
      tab.press("{digit}")
      @shirt += "{digit}"
    }
    :enter => if @kind is some(kind) {
      tab.press("enter")
      if @shirt.is_empty() { return }
      @logged.push("{@time()} {kind.label} {@shirt}")
      (@typed_time, @stamp, @kind, @shirt) = (none, "", none, "")
    }
    :time_first => if @time().is_empty() {
      press_keys(tab, "7 0 5")
      @typed_time = "7:05"
    }
    :shirt_first(digit) => if @kind is none {
      @take_step(tab, :time_first)
      tab.type("Shirt", "{digit}")
      @shirt = "{digit}"
    }
    :space | :aside(:start_or_pause) => {
      button = if @is_running { "Pause" } else { "Start" }
      if step is :space { tab.press("space") } else { tab.click(button) }
      (@is_running, @was_started) = (not @is_running, true)
    }
    :aside(:nudge_on) => {
      tab.click("On a second")
      @seconds += 1
    }
    :aside(:correct(correction)) => if @logged.find(first_event) is some(position) {
      _ = @logged.remove(position)
      @logged.append(correct(tab, correction))
    }
    :type_over(typing, next) => {
      if next is :aside(:correct(_)) and not @logged.has(first_event) { return }
      if @is_running { @take_step(tab, :space) }
      if not @was_started { @take_step(tab, :time_first) }
      tab.type("Stopwatch", if typing is :a_time { "200" } else { "2:000" })
      if typing is :a_time { @seconds = 120 }
      match next {
        :enter => tab.press("enter")
        :space => @take_step(tab, :space)
        :pick(how) => @take_step(tab, :pick(how))
        :aside(aside) => @take_step(tab, :aside(aside))
      }
    }
  }
}

// Takes the steps a second apart, and then finishes the event that's in hand.
fn check_as_meant(uses_stopwatch: Bool, steps: [Step]) {
  play(() => {
    tab = open_lions()
    log_by_pad(tab, "0:30", "Carry", "9")
    if uses_stopwatch { tab.click("Start") }
    var meant = Meant { is_running: uses_stopwatch, was_started: uses_stopwatch }
    for step in steps.list() + [Step.digit(6), :enter] {
      wait(1s)
      if meant.is_running { meant.seconds += 1 }
      meant.take_step(tab, step)
      expect tab.is_visible("Pause") == meant.is_running
      if not meant.is_running { expect tab.value("Stopwatch") == meant.watch() }
      expect tab.value("Shirt") == meant.shirt
      expect match_time.parse(tab.value("Clock")) == match_time.parse(meant.time())
      expect listed_events(tab).sorted() == meant.logged.sorted()
    }
  })
}

test "each event is saved with the time and the shirt that were meant for it" (
  uses_stopwatch: Bool,
  steps: Steps,
) {
  set_time_limit(10m)
  check_as_meant(uses_stopwatch, steps)
}

test "an event can be interrupted at any key, and then finished" {
  set_time_limit(5m)
  asides = [Aside.nudge_on, :start_or_pause] + Correction.all.map(it => Aside.correct(it))
  var steps: List<Step> = [:time_first, :pick(:tackle_key), :digit(1), :digit(2), :enter]
  uses_stopwatch = each(false, true)
  if uses_stopwatch { _ = steps.remove(0) }
  steps.insert(each(0..steps.size), :aside(asides[each(0..asides.size)]))
  check_as_meant(uses_stopwatch, steps)
}

test "whatever follows typing over the stopwatch goes by what it then shows" {
  set_time_limit(5m)
  next = each(
    Next.enter,
    :space,
    :pick(:carry_key),
    :pick(:tackle_button),
    :aside(:nudge_on),
    :aside(:start_or_pause),
    :aside(:correct(:remove)),
  )

  typing = each(Typing.a_time, :not_a_time)
  check_as_meant(each(true, false), [:type_over(typing, next), :digit(1), :pick(:tackle_key)])
}
