// These tests break each rule in `State.rules` on purpose. The mutations never do, so nothing else
// would notice if a rule were weakened or removed.
import ../share/events { Entry }
import ./pairing { event_at }

fn one_shot(owner: Str) -> Private<Sheet> {
  Private(owner, Sheet { entries: [Entry { id: 1, event: event_at(30) }] })
}

fn match_at(stage: Stage) -> Match {
  terms = Terms { sport: :football, from_minute: 0, to_minute: 15, tolerance: 3 }
  Match { details: Details { title: "Derby", terms }, stage }
}

fn log_of(owner: Str, handed_in_at: Moment? = none) -> Log {
  Log { sheet: one_shot(owner), started_at: Moment.epoch(), handed_in_at }
}

fn advice_by(author_id: Str) -> Advice {
  Advice { note: Note { text: "Look up." }, author_id, given_at: Moment.epoch() }
}

// There's a match at each stage, whose id is that stage's name. On the closed one, Ann has an
// unfinished log and Bo has a locked one, on which Sue has given advice.
fn sample_state() -> State {
  var sample = State {}
  for stage in Stage.all {
    sample.matches.insert(stage.name, match_at(stage))
    sample.references.insert(stage.name, Reference { sheet: Private(stage.name, Sheet {}) })
  }

  sample.logs.insert(("closed", "ann"), log_of("ann"))
  sample.logs.insert(("closed", "bo"), log_of("bo", Moment.epoch()))
  sample.advice.insert(("closed", "bo", "sue's"), advice_by("sue"))
  sample
}

// Sam is a senior, and anyone else is a trainee.
fn is_allowed(user_id: Str, make_edit: fn(edit State)) -> Bool {
  role = if user_id == "sam" { Role.senior } else { Role.trainee }
  before = sample_state()
  var after = copy before, tx = saved_state.fake_tx(user_id, Moment.epoch(), role.rank())
  make_edit(edit after)
  saved_state.run_rules(before, after, edit tx)
  tx.broken_rule is none
}

test "only a senior can set someone else's name" {
  expect is_allowed(each("ann", "sam"), db => db.names.put("ann", "Ann"))
  expect not is_allowed("bo", db => db.names.put("ann", "Ann"))
}

test "only a senior can change a match" {
  expect is_allowed("sam", db => db.matches.put("open", match_at(:closed)))
  expect not is_allowed("ann", db => db.matches.put(each("open", "new"), match_at(:closed)))
  expect not is_allowed("ann", db => db.matches.remove("draft"))
}

test "an opened match stays, and so do its terms" {
  var looser = match_at(:open)
  looser.details.terms.tolerance = 4
  expect is_allowed("sam", db => db.matches.put("draft", looser))
  expect is_allowed("sam", db => db.matches.remove("draft"))

  id = each("open", "closed")
  expect not is_allowed("sam", db => db.matches.put(id, looser))
  expect not is_allowed("sam", db => db.matches.put(id, match_at(:draft)))
  expect not is_allowed("sam", db => db.matches.remove(id))
}

test "only a senior can change a reference list" {
  longer = Reference { sheet: one_shot("draft") }
  expect is_allowed("sam", db => db.references.put("draft", longer))
  expect not is_allowed("ann", db => db.references.put("draft", longer))
  expect not is_allowed("ann", db => db.references.remove("draft"))
}

test "a change to an opened match's reference list is dated" {
  id = each("open", "closed")
  dated = Reference { sheet: one_shot(id), corrected_at: Moment.epoch() }
  expect is_allowed("sam", db => db.references.put(id, dated))
  expect not is_allowed("sam", db => db.references.put(id, Reference { sheet: one_shot(id) }))
  expect not is_allowed("sam", db => db.references.remove(id))
}

test "only its trainee can write or lock a log" {
  locked = log_of("ann", Moment.epoch())
  expect is_allowed("ann", db => db.logs.put(("closed", "ann"), locked))
  expect not is_allowed(each("bo", "sam"), db => db.logs.put(("closed", "ann"), locked))
  expect not is_allowed("sam", db => db.logs.put(("open", "sam"), log_of("sam")))
  expect not is_allowed("ann", db => db.logs.put(("closed", "ann"), log_of("bo")))
}

test "a locked log never changes" {
  emptied = Log { ..log_of("bo", Moment.epoch()), sheet: Private("bo", Sheet {}) }
  expect not is_allowed("bo", db => db.logs.put(("closed", "bo"), emptied))
  expect not is_allowed("bo", db => db.logs.put(("closed", "bo"), log_of("bo")))
  expect not is_allowed("bo", db => db.logs.remove(("closed", "bo")))
}

test "a log can be started only while its match is open" {
  expect is_allowed("cy", db => db.logs.put(("open", "cy"), log_of("cy")))
  expect not is_allowed(
    "cy",
    db => db.logs.put((each("draft", "closed", "gone"), "cy"), log_of("cy")),
  )
}

test "advice is a senior's own, and is on a locked log" {
  fresh: (Text, Text, Text) = ("closed", "bo", "new")
  sues: (Text, Text, Text) = ("closed", "bo", "sue's")
  expect is_allowed("sam", db => db.advice.put(fresh, advice_by("sam")))
  expect not is_allowed("bo", db => db.advice.put(fresh, advice_by("bo")))
  expect not is_allowed("sam", db => db.advice.put(fresh, advice_by("sue")))
  expect not is_allowed(
    "sam",
    db => db.advice.put(("closed", each("ann", "cy"), "new"), advice_by("sam")),
  )
  expect not is_allowed("sam", db => db.advice.put(sues, advice_by("sam")))
  expect not is_allowed("sam", db => db.advice.remove(sues))
}
