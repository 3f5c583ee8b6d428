// These tests break each of State's rules and invariants on purpose. The mutations never do, so
// nothing else would notice if one were weakened or removed.
import ../share/events { Entry }
import ../share/sample_events { event_at }

fn one_shot(owner: Str) -> Private<Sheet> {
  Private(owner, Sheet { entries: [Entry { id: 1, event: event_at(30) }] })
}

fn match_at(stage: Stage) -> Match {
  terms = Terms { sport: :football, from_minute: 0, to_minute: 15, tolerance: 3 }
  Match { details: Details { title: "Derby", terms }, stage }
}

fn log_of(owner: Str, handed_in_at: Moment? = none) -> Log {
  Log { sheet: one_shot(owner), started_at: Moment.epoch(), handed_in_at }
}

fn advice_by(author_id: Str) -> Advice {
  Advice { note: Note { text: "Look up." }, author_id, given_at: Moment.epoch() }
}

fn waiting_appeal() -> Appeal {
  Appeal { line: :extra(event_at(30)), reason: "I saw it.", made_at: Moment.epoch() }
}

fn ruled_by(senior_id: Str, verdict: Verdict = :uphold, reply: ReplyText? = none) -> Appeal {
  ruling = Ruling { verdict, reply, senior_id, ruled_at: Moment.epoch(), number: 1 }
  Appeal { ..waiting_appeal(), ruling }
}

// There's a match at each stage, whose id is that stage's name. On the closed one, Ann has an
// unfinished log and Bo has a locked one, on which Sid has given advice. Cy has no log. Ed
// has an unfinished one too, and is barred from that match and from the draft. Bo has an
// appeal waiting, and one that Sid has upheld. Sue has one waiting from her days as a trainee.
fn sample_state() -> State {
  var sample = State {}
  for stage in Stage.all {
    sample.matches.insert(stage.name, match_at(stage))
    sample.references.insert(stage.name, Reference { sheet: Private(stage.name, Sheet {}) })
  }

  for name in ["ann", "bo", "cy", "ed"] { sample.names.insert(name, name) }
  sample.logs.insert(("closed", "ann"), log_of("ann"))
  sample.logs.insert(("closed", "bo"), log_of("bo", Moment.epoch()))
  sample.advice.insert(("closed", "bo", "sid's"), advice_by("sid"))
  for id in ["closed", "draft"] { sample.bars.insert((id, "ed"), ()) }
  sample.logs.insert(("closed", "ed"), log_of("ed"))
  sample.appeals.insert(("closed", "bo", "waiting"), waiting_appeal())
  sample.appeals.insert(("closed", "bo", "upheld"), ruled_by("sid"))
  sample.names.insert("sue", "sue")
  sample.logs.insert(("closed", "sue"), log_of("sue", Moment.epoch()))
  sample.appeals.insert(("closed", "sue", "waiting"), waiting_appeal())
  sample
}

// Sue is a senior, and anyone else is a trainee.
fn first_broken_rule(user_id: Str, make_edit: fn(edit State)) -> Text? {
  role = if user_id == "sue" { Role.senior } else { Role.trainee }
  before = sample_state()
  var after = copy before, tx = saved_state.fake_tx(user_id, Moment.epoch(), role.rank())
  make_edit(edit after)
  saved_state.run_rules(before, after, edit tx)
  tx.broken_rule.map(it => Text(it.text()))
}

fn is_allowed(user_id: Str, make_edit: fn(edit State)) -> Bool {
  first_broken_rule(user_id, make_edit) is none
}

// This names the rule, so that another one's refusal can't hide that it has been weakened.
fn breaks(rule: Str, user_id: Str, make_edit: fn(edit State)) -> Bool {
  first_broken_rule(user_id, make_edit) == rule
}

test "only a senior can set someone else's name" {
  rule = "only a senior can set someone else's name"
  expect is_allowed(each("ann", "sue"), db => db.names.put("ann", "Ann"))
  expect breaks(rule, "bo", db => db.names.put("ann", "Ann"))
}

test "only a senior can change a match" {
  rule = "only a senior can change a match"
  expect is_allowed("sue", db => db.matches.put("open", match_at(:closed)))
  expect breaks(rule, "ann", db => db.matches.put(each("open", "new"), match_at(:closed)))
  expect breaks(rule, "ann", db => db.matches.remove("draft"))
}

test "an opened match stays, and so do its terms" {
  rule = "an opened match stays, and so do its terms"
  var looser = match_at(:open)
  looser.details.terms.tolerance = 4
  expect is_allowed("sue", db => db.matches.put("draft", looser))
  expect is_allowed("sue", db => {
    db.matches.remove("draft")
    db.references.remove("draft")
  })

  id = each("open", "closed")
  expect breaks(rule, "sue", db => db.matches.put(id, looser))
  expect breaks(rule, "sue", db => db.matches.put(id, match_at(:draft)))
  expect breaks(rule, "sue", db => db.matches.remove(id))
}

test "only a senior can change a reference list" {
  rule = "only a senior can change a reference list"
  longer = Reference { sheet: one_shot("draft") }
  expect is_allowed("sue", db => db.references.put("draft", longer))
  expect breaks(rule, "ann", db => db.references.put("draft", longer))
  expect breaks(rule, "ann", db => db.references.remove("draft"))
}

test "a change to an opened match's reference list is dated" {
  rule = "a change to an opened match's reference list is dated"
  id = each("open", "closed")
  dated = Reference { sheet: one_shot(id), corrected_at: Moment.epoch() }
  expect is_allowed("sue", db => db.references.put(id, dated))
  expect breaks(rule, "sue", db => db.references.put(id, Reference { sheet: one_shot(id) }))
  expect breaks(rule, "sue", db => db.references.remove(id))
}

test "only its trainee can write or lock a log" {
  rule = "only its trainee can write or lock a log"
  locked = log_of("ann", Moment.epoch())
  expect is_allowed("ann", db => db.logs.put(("closed", "ann"), locked))
  expect breaks(rule, each("bo", "sue"), db => db.logs.put(("closed", "ann"), locked))
  expect breaks(rule, "sue", db => db.logs.put(("open", "sue"), log_of("sue")))
  expect breaks(rule, "ann", db => db.logs.put(("closed", "ann"), log_of("bo")))
}

test "a locked log never changes" {
  rule = "a locked log never changes"
  emptied = Log { ..log_of("bo", Moment.epoch()), sheet: Private("bo", Sheet {}) }
  expect breaks(rule, "bo", db => db.logs.put(("closed", "bo"), emptied))
  expect breaks(rule, "bo", db => db.logs.put(("closed", "bo"), log_of("bo")))
  expect breaks(rule, "bo", db => db.logs.remove(("closed", "bo")))
}

test "a log can be started only while its match is open" {
  rule = "a log can be started only while its match is open"
  expect is_allowed("cy", db => db.logs.put(("open", "cy"), log_of("cy")))
  expect breaks(
    rule,
    "cy",
    db => db.logs.put((each("draft", "closed", "gone"), "cy"), log_of("cy")),
  )
}

test "nobody writes a log of a match that they're barred from" {
  rule = "nobody writes a log of a match that they're barred from"
  emptied = Log { ..log_of("ed"), sheet: Private("ed", Sheet {}) }
  expect is_allowed("ed", db => db.logs.put(("open", "ed"), log_of("ed")))
  expect breaks(rule, "ed", db => db.logs.put(("closed", "ed"), emptied))
  expect breaks(rule, "ed", db => db.logs.put(("closed", "ed"), log_of("ed", Moment.epoch())))
  expect breaks(rule, "ed", db => db.logs.remove(("closed", "ed")))
}

test "a bar lasts as long as its match" {
  rule = "a bar lasts as long as its match"
  expect is_allowed("sue", db => {
    db.matches.remove("draft")
    db.references.remove("draft")
    db.bars.remove(("draft", "ed"))
  })

  expect breaks(rule, each("ed", "sue"), db => db.bars.remove((each("closed", "draft"), "ed")))
}

test "advice is a senior's own, and is on a locked log" {
  rule = "advice is a senior's own, and is on a locked log"
  fresh: (Text, Text, Text) = ("closed", "bo", "new")
  sids: (Text, Text, Text) = ("closed", "bo", "sid's")
  expect is_allowed("sue", db => db.advice.put(fresh, advice_by("sue")))
  expect breaks(rule, "bo", db => db.advice.put(fresh, advice_by("bo")))
  expect breaks(rule, "sue", db => db.advice.put(fresh, advice_by("sid")))
  expect breaks(
    rule,
    "sue",
    db => db.advice.put(("closed", each("ann", "cy"), "new"), advice_by("sue")),
  )
  expect breaks(rule, "sue", db => db.advice.put(sids, advice_by("sue")))
  expect breaks(rule, "sue", db => db.advice.remove(sids))
}

test "only a locked log's owner appeals or withdraws" {
  rule = "only a locked log's owner appeals or withdraws"
  expect is_allowed("bo", db => db.appeals.put(("closed", "bo", "new"), waiting_appeal()))
  expect is_allowed("bo", db => db.appeals.remove(("closed", "bo", "waiting")))
  other = each("ann", "sue")
  expect breaks(rule, other, db => db.appeals.put(("closed", "bo", "new"), waiting_appeal()))
  expect breaks(rule, other, db => db.appeals.remove(("closed", "bo", "waiting")))
  unlocked = each("ann", "cy")
  expect breaks(rule, unlocked, db => db.appeals.put(("closed", unlocked, "new"), waiting_appeal()))
}

test "an appeal is waiting when it's made or withdrawn" {
  rule = "an appeal is waiting when it's made or withdrawn"
  expect breaks(rule, "bo", db => db.appeals.put(("closed", "bo", "new"), ruled_by("sid")))
  expect breaks(rule, "bo", db => db.appeals.remove(("closed", "bo", "upheld")))
}

test "an appeal changes only by the ruling of a senior who isn't its owner" {
  rule = "an appeal changes only by the ruling of a senior who isn't its owner"
  bos: (Text, Text, Text) = ("closed", "bo", each("waiting", "upheld"))
  expect is_allowed("sue", db => db.appeals.put(bos, ruled_by("sue")))
  expect is_allowed("sue", db => db.appeals.put(bos, ruled_by("sue", :reject, "No.")))
  for trainee in ["ann", "bo"] {
    expect breaks(rule, trainee, db => db.appeals.put(bos, ruled_by(trainee)))
  }

  expect breaks(rule, "sue", db => db.appeals.put(("closed", "sue", "waiting"), ruled_by("sue")))
  expect breaks(rule, "sue", db => db.appeals.put(("closed", "bo", "upheld"), waiting_appeal()))
  for unfair in [
    ruled_by("sol"),
    ruled_by("sue", :reject),
    Appeal { ..ruled_by("sue"), line: :missed(event_at(30)) },
    Appeal { ..ruled_by("sue"), reason: "Another." },
  ] {
    expect breaks(rule, "sue", db => db.appeals.put(bos, unfair))
  }
}

test "a change to an appeal changes no log, reference list or match" {
  rule = "a change to an appeal changes no log, reference list or match"
  expect breaks(rule, "bo", db => {
    db.appeals.put(("closed", "bo", "new"), waiting_appeal())
    db.logs.put(("open", "bo"), log_of("bo"))
  })
}

test "each match has a reference list of its own" {
  rule = "each match has a reference list of its own"
  expect breaks(rule, "sue", db => db.matches.remove("draft"))
  expect breaks(rule, "sue", db => db.references.remove("draft"))
  expect breaks(rule, "sue", db => db.matches.put("new", match_at(:draft)))
  stray = Reference { sheet: one_shot("new") }
  expect breaks(rule, "sue", db => db.references.put(each("draft", "new"), stray))
}

test "whoever has a log has a name" {
  rule = "whoever has a log has a name"
  expect is_allowed("sue", db => db.names.remove("cy"))
  expect breaks(rule, "sue", db => db.names.remove(each("ann", "bo")))
  expect breaks(rule, "di", db => db.logs.put(("open", "di"), log_of("di")))
}
