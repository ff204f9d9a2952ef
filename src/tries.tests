import ./samples { as_job, asked, failing, logged, numbered, on, ran, tried, without }

fn numbers(entries: [Entry]) -> List<Attempt> { pair(entries).filter_map(call => call.attempt()) }

test "a call is split if it has a number above 1, and all its starts and finishes have numbers" {
  retry = tried(2, "b", 50, 60)
  expect numbers(tried(10, "a", 10, 20) + retry) == [2, 10]
  expect numbers(asked("c", "r", "web", 0, 70) + retry) == [2]
  expect numbers(without([:start, :finish], retry)) == [2]
  expect numbers(tried(1, "a", 10, 20)).is_empty()
  expect numbers(retry + [logged("c", "r", each(Event.start, Event.finish), "a", 9)]).is_empty()
}

test "an entry with no number belongs to the whole call, and the others to their tries" {
  entries = failing(:received, "gave up", asked("c", "r", "web", 5, 70))
    + failing(:finish, "full", tried(1, "a", 10, 20))
    + tried(2, "b", 50, 60)
  [whole, first, second] = pair(entries) else panic("expected a call and two tries")
  expect whole.errors == ["gave up"] and first.errors == ["full"] and second.errors.is_empty()
  :split(split) = whole.form else panic("expected a split call")
  expect split.sent == on("web", 5) and first.sent == on("web", 10)
  expect split.received == on("web", 70) and second.received == on("web", 60)
}

test "a try has its call's name and parent, and is in the background just if that is" {
  named = Entry { ..logged("c", "r", :start, "w", 0), name: "mail", is_job: true, attempt: 1 }
  job = [named] + numbered(2, ran("c", "", "w", 5, 9))
  expect pair(job).all(it => it.name == "mail" and it.parent == "r" and it.is_background())
  expect pair(as_job(job + tried(3, "w", 10, 20))).all(it => not it.is_background())
}

test "a reading is no bound on the whole call if a try that lacks one may have gone further" {
  (first, second) = (tried(1, "a", 10, 20), tried(2, "b", 50, 60))
  expect pair(first + second)[0].outrun.is_empty()
  expect pair(second)[0].outrun == [:sent, :start]
  expect pair(asked("c", "r", "web", 5, 70) + second)[0].outrun == [:start]
  expect pair(first + without([:sent, :received], second))[0].outrun == [:received]

  (opening, closing) = (each(Event.sent, Event.start), each(Event.finish, Event.received))
  expect pair(without([opening], first) + without([closing], second))[0].outrun
    == [opening, closing]
  expect pair(without([closing], first) + without([opening], second))[0].outrun.is_empty()
}

test "a retry that's sent in the same instant as the last answer went past it" {
  entries = without([:sent], tried(1, "a", 10, 20)) + without([:received], tried(2, "b", 20, 60))
  expect pair(entries)[0].outrun == [:sent, :received]
}

test "a hedge that lost doesn't make the answer a mere bound" {
  hedged = tried(1, "a", 10, 40) + without([:received], tried(2, "b", 20, 900))
  expect pair(hedged)[0].exact_reading(:received) == on("web", 40)
}

fn gave_up_at(ms: Int) -> List<Entry> {
  failing(:received, "deadline", asked("c", "r", "web", 5, ms))
}

test "a caller gave up on a whole call if its last answer is an error with no number" {
  tries = tried(1, "a", 10, 20) + tried(2, "b", 50, 60)
  expect pair(tries + gave_up_at(each(60, 70)))[0].caller_gave_up
  expect not pair(tries + gave_up_at(59))[0].caller_gave_up
  expect not pair(tries + gave_up_at(70) + asked("c", "r", "web", 75, 80))[0].caller_gave_up
  expect not pair(
    failing(:received, "timeout", tries) + asked("c", "r", "web", 5, 60)
  )[0].caller_gave_up
}

test "a caller didn't give up on a whole call if its highest try has an error on any finish" {
  (first, second) = (tried(1, "a", 10, 20), tried(2, "b", 50, 60))
  failed = failing(:finish, "busy", numbered(2, ran("c", "r", "b", 51, each(55, 58, 90))))
  expect not pair(first + second + failed + gave_up_at(70))[0].caller_gave_up
  expect pair(
    failing(:finish, "busy", first) + failing(:start, "cold", second) + gave_up_at(70)
  )[0].caller_gave_up
}

test "a try may be sent after its caller gave up, but the whole call may not" {
  entries = tried(1, "a", 10, 20) + gave_up_at(40) + without([:received], tried(2, "b", 50, 60))
  expect pair(entries)[0].caller_gave_up
    and pair(entries)[0].exact_reading(:received) == on("web", 40)

  resent = pair(entries + [logged("c", "r", :sent, "web", 45)])[0]
  expect not resent.caller_gave_up and resent.exact_reading(:received) is none
}
