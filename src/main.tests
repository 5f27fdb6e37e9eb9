// These tests run the real main on a simulated network, disk and clock.
import tasks
import server/scenarios {
  Reply, power_loss, send_sigterm, set_disk_fault, start, write_bytes, write_bytes_until,
}
import ./dialogue { expect_ok }

with scenarios

const greeting = "OK Gecko Pairing Notebook; HELP lists the commands\n"

fn with_server(scenario: fn()) { scenarios.run(main, settings: ["--port", "8090"], scenario) }

fn after_greeting(reply: Reply) -> Text {
  reply.bytes().utf8_lossy().trim_prefix(greeting).trim_end()
}

// Sends a line on the named connection, which stays open. Returns the reply, without any greeting.
fn send(connection: Str, line: Str) -> Text {
  after_greeting(write_bytes_until(connection, "{line}\n", 10s, it => after_greeting(it) != ""))
}

fn send_all(connection: Str, lines: [Str]) {
  for line in lines { expect_ok(send(connection, line)) }
}

// Checks the reply to each line.
fn expect_replies(connection: Str, dialogue: [(Str, Str)]) {
  for (line, reply) in dialogue { expect send(connection, line) == reply }
}

test "the server greets, skips blank lines, and hangs up after QUIT" {
  with_server(() => {
    reply = write_bytes("keeper", "\r\ntraits\r\nQUIT\r\nTRAITS\r\n", 1s)
    expect reply.bytes() == "{greeting}OK 0 traits\nOK goodbye\n"
    expect reply.is_closed()
  })
}

test "a stranger's protocol ends the connection, but a keeper's typing mistake doesn't" {
  with_server(() => {
    expect write_bytes("stranger", "EHLO there\nTRAIT snow blended\n", 1s).is_closed()
    expect send("keeper", "HELP").contains("  TRAITS\n")
    expect send("keeper", "TRIATS") == "ERR unknown: that isn't a command; HELP lists them"
    expect send("keeper", "TRAITS") == "OK 0 traits"
  })
}

test "a line that's too long is refused" {
  with_server(() => {
    expect send("keeper", "x".repeat(4_097)) == "ERR usage: a line has at most 4096 bytes"
  })
}

test "a line of the greatest length is answered" {
  with_server(() => {
    expect send("keeper", "TRAITS".pad_end(4_096)) == "OK 0 traits"
  })
}

test "a command with the wrong words is told its forms, and even QUIT doesn't hang up then" {
  with_server(() => {
    expect_replies("keeper", [
      ("TRAITS", "OK 0 traits"),
      (
        "FORGET",
        "ERR usage: FORGET ANIMAL|TRAIT name, or FORGET UNHEALTHY morph, or FORGET SEASON season",
      ),
      ("QUIT now", "ERR usage: QUIT"),
      ("TRAITS", "OK 0 traits"),
    ])
  })
}

test "a confirmed write survives a power failure, and one that couldn't be saved isn't seen" {
  with_server(() => {
    expect send("before", "TRAIT snow blended") == "OK snow is defined"
    power_loss()
    start([])

    set_disk_fault(:full)
    expect send("after", "TRAIT albino recessive") == "ERR down: that wasn't saved; try again later"
    expect send("after", "TRAITS") == "  snow: blended\nOK 1 trait"
  })
}

fn enter_pair() {
  send_all("keeper", [
    "TRAIT albino recessive",
    "ANIMAL pa male albino",
    "ANIMAL ma female 1/2 het albino",
  ])
}

const no_trial = "ERR missing: no trial is open; begin with TRIAL"

test "a trial is confirmed once, on its own connection, and not after a refusal" {
  with_server(() => {
    enter_pair()
    for mistake in ["TRIAL pa mo", "TRAIL pa ma"] {
      send_all("keeper", ["TRIAL pa ma"])
      expect send("keeper", mistake).starts_with("ERR")
      expect send("keeper", "CONFIRM") == no_trial
    }

    send_all("keeper", ["TRIAL pa ma"])
    expect send("keeper", "SEASONS") == "OK 0 seasons"
    expect send("helper", "CONFIRM") == no_trial
    expect send("keeper", "CONFIRM") == "OK season 1: pa x ma, open, 0 hatchlings"
    expect send("keeper", "CONFIRM") == no_trial
  })
}

test "a plan leaves the connection's trial as it was, unless it's refused" {
  with_server(() => {
    send_all("keeper", [
      "TRAIT albino recessive",
      "TRAIT snow blended",
      "UNHEALTHY super snow",
      "ANIMAL mango male snow, het albino",
      "ANIMAL ghost male albino",
      "ANIMAL kiwi female snow, 50% het albino",
      "ANIMAL fern female het albino",
      "BREEDER mango ghost kiwi fern",
      "TRIAL ghost kiwi",
      "PLAN albino IN 4",
      "MATES fern albino IN 4",
    ])

    expect send("keeper", "CONFIRM") == "OK season 1: ghost x kiwi, open, 0 hatchlings"
    send_all("keeper", ["HATCH 1 pip", "HATCH 1 sol"])

    ending = "season 1 is open\n  left out as unhealthy: 1\nOK 1 pair"
    expect send("keeper", "MATES kiwi albino IN 4")
      == "  ghost x kiwi: 3/16 in 4 eggs, 1/10 each, inbreeding 0, {ending}"
    expect send("keeper", "MATES kiwi albino IN 50 PERCENT")
      == "  ghost x kiwi: 19% in 50 eggs, 10% each, inbreeding 0%, {ending}"
    expect send("keeper", "CONFIRM") == no_trial

    send_all("keeper", ["TRIAL ghost fern"])
    expect send("keeper", "PLAN tangerine IN 4").starts_with("ERR missing")
    expect send("keeper", "CONFIRM") == no_trial
  })
}

test "a season that was closed too soon is reopened, one at a time for its pair, and stays so" {
  with_server(() => {
    send_all("before", [
      "TRAIT albino recessive",
      "ANIMAL mango male het albino",
      "ANIMAL kiwi female 50% het albino",
      "ANIMAL fern female",
      "TRIAL mango kiwi",
      "CONFIRM",
      "HATCH 1 pip",
      "CLOSE 1",
    ])
    expect send("before", "HATCH 1 sol") == "ERR closed: season 1 is closed"
    expect_replies("keeper", [
      ("REOPEN 1", "OK season 1: mango x kiwi, open, 1 hatchling"),
      ("LABEL kiwi", "  kiwi, female: normal, 42% possible het albino\nOK 1 label"),
    ])
    expect send("keeper", "HATCH 1 sol").ends_with(
      "  kiwi's chance of het albino: was 3/7, now 9/25\nOK sol is hatchling 2 of season 1"
    )

    // It's now an open season like any other.
    first = "season 1: mango x kiwi, open, 2 hatchlings"
    first_is_open = "ERR exists: season 1 is already open for mango x kiwi"
    expect send("keeper", "REOPEN 1") == "OK {first}"
    send_all("keeper", ["TRIAL mango kiwi"])
    expect send("keeper", "CONFIRM") == first_is_open
    send_all("keeper", ["BREEDER mango kiwi"])
    expect send("keeper", "PLAN albino IN 1")
      == "  mango x kiwi: 9/100 in 1 egg, 9/100 each, inbreeding 0, season 1 is open\nOK 1 pair"

    // The pair's other open season is in the way.
    second = "season 2: mango x kiwi, closed, 0 hatchlings"
    send_all("keeper", ["CLOSE 1", "TRIAL mango kiwi", "CONFIRM"])
    expect_replies("keeper", [
      ("REOPEN 1", "ERR exists: season 2 is already open for mango x kiwi"),
      ("HATCH 1 dot", "ERR closed: season 1 is closed"),
      ("CLOSE 2", "OK {second}"),
      ("REOPEN 1", "OK {first}"),
      ("REOPEN 2", first_is_open),
    ])

    // The trial outlasts a REOPEN, and a season with another mate is no obstacle.
    third = "season 3: mango x fern, open, 0 hatchlings"
    send_all("keeper", ["CLOSE 1", "TRIAL mango fern", "REOPEN 2"])
    expect_replies("keeper", [
      ("CONFIRM", "OK {third}"),
      ("CLOSE 2", "OK {second}"),
      ("REOPEN 1", "OK {first}"),
    ])

    power_loss()
    start([])
    expect_replies("after", [
      ("SEASONS", "  {first}\n  {second}\n  {third}\nOK 3 seasons"),
      ("REOPEN", "ERR usage: REOPEN season"),
      ("REOPEN one", "ERR usage: a season is given by its number"),
      ("REOPEN 1 2", "ERR usage: REOPEN season"),
      ("REOPEN 9", "ERR missing: there is no season 9"),
      ("FORGET SEASON 2", "OK season 2 is forgotten"),
      ("REOPEN 2", "ERR missing: there is no season 2"),
    ])
    expect send("after", "HELP").contains("  REOPEN season\n")
  })
}

test "the breeders survive a power failure" {
  with_server(() => {
    enter_pair()
    expect send("keeper", "BREEDER pa ma") == "OK 2 breeders"
    expect send("keeper", "RETIRE ma") == "OK 1 breeder"
    power_loss()
    start([])
    expect send("after", "BREEDERS") == "  pa, male: albino\nOK 1 breeder"
  })
}

test "when listing a breeder races with unsexing it, one of the two is refused" {
  with_server(() => {
    enter_pair()
    (listed, unsexed) = simulate(
      only: [],
      () => tasks.all(() => send("keeper", "BREEDER pa"), () => send("helper", "SEX pa unsexed")),
    )
    expect listed.starts_with("ERR sex") != unsexed.starts_with("ERR sex")
  })
}

test "a combination that's marked after the trial stops its confirmation" {
  with_server(() => {
    enter_pair()
    send_all("keeper", ["TRIAL pa ma"])
    send_all("helper", ["UNHEALTHY albino"])
    expect send("keeper", "CONFIRM") == "ERR unhealthy: pa x ma could produce albino (1/4)"
    expect send("keeper", "SEASONS") == "OK 0 seasons"
  })
}

test "when a confirmation races with a mark, it's either refused or warned about" {
  with_server(() => {
    enter_pair()
    send_all("keeper", ["TRIAL pa ma"])
    (confirmed, marked) = simulate(
      only: [],
      () => tasks.all(() => send("keeper", "CONFIRM"), () => send("helper", "UNHEALTHY albino")),
    )
    expect confirmed.starts_with("ERR unhealthy") != marked.contains("warning: in season 1")
  })
}

test "clients that act at once open one season, and each hatchling counts once" {
  with_server(() => {
    enter_pair()
    names = ["pip", "dot", "pip"]
    replies = simulate(
      only: [],
      () => tasks.map_index(3, i => send("client-{i}", "TRIAL pa ma\nCONFIRM\nHATCH 1 {names[i]}")),
    )
    for news in ["OK season 1", "was 1/2, now 1/3", "was 1/3, now 1/5", "already an animal"] {
      expect replies.count(reply => reply.contains(news)) == 1
    }

    expect send("keeper", "SEASONS") == "  season 1: pa x ma, open, 2 hatchlings\nOK 1 season"
  })
}

// Seasons 1 and 2 are both closed.
fn enter_closed_seasons() {
  enter_pair()
  for id in 1..=2 { send_all("keeper", ["TRIAL pa ma", "CONFIRM", "CLOSE {id}"]) }
}

test "clients that reopen and confirm at once give a pair one open season" {
  with_server(() => {
    enter_closed_seasons()
    lines = ["REOPEN 1", "REOPEN 2", "CONFIRM"]
    send_all("client-2", ["TRIAL pa ma"])
    replies = simulate(only: [], () => tasks.map_index(3, i => send("client-{i}", lines[i])))

    id = 1 + (replies.find_where(reply => reply.starts_with("OK")) else panic("one is accepted"))
    expect replies.count(it => it == "ERR exists: season {id} is already open for pa x ma") == 2
    expect send("keeper", "SEASONS").lines().filter(line => line.contains(", open"))
      == ["  season {id}: pa x ma, open, 0 hatchlings"]
  })
}

test "when a reopening races with a mark, it's either refused or warned about" {
  with_server(() => {
    enter_closed_seasons()
    (reopened, marked) = simulate(
      only: [],
      () => tasks.all(() => send("keeper", "REOPEN 1"), () => send("helper", "UNHEALTHY albino")),
    )
    expect reopened.starts_with("ERR unhealthy") != marked.contains("warning: in season 1")
  })
}

test "whatever fails, a confirmed reopening is kept, and it's safe to send it again" {
  with_server(() => {
    enter_closed_seasons()
    reopened = "OK season 1: pa x ma, open, 0 hatchlings"
    reply = simulate(() => send("keeper", "REOPEN 1"))

    is_open = send("reader", "SEASON 1").ends_with(reopened)
    if reply.starts_with("OK") { expect is_open }
    if reply.contains("wasn't saved") { expect not is_open }
    expect send("again", "REOPEN 1") == reopened
  })
}

test "an animal that's refused after its row was written leaves no trace" {
  with_server(() => {
    enter_pair()
    send_all("keeper", ["TRAIT snow blended"])
    expect send("keeper", "ANIMAL pip male sire pa dam ma albino snow")
      .starts_with("ERR impossible")
    expect send("keeper", "ANIMALS")
      == "  ma, female: normal, 50% possible het albino\n  pa, male: albino\nOK 2 animals"
  })
}

test "whatever fails, a confirmed hatchling is kept, and sending it again doesn't count it twice" {
  with_server(() => {
    enter_pair()
    send_all("keeper", ["TRIAL pa ma", "CONFIRM"])
    reply = simulate(() => send("keeper", "HATCH 1 pip"))

    retry = send("again", "HATCH 1 pip")
    if reply.contains("OK pip") { expect retry.starts_with("ERR exists") }
    if reply.contains("wasn't saved") { expect retry.contains("OK pip") }
    expect send("reader", "SHOW ma").contains("chance of het albino: 1/3\n")
  })
}

test "a hatchling that's sent again while it's still being saved counts once" {
  with_server(() => {
    enter_pair()
    send_all("keeper", ["TRIAL pa ma", "CONFIRM"])
    set_disk_fault(:slow(700ms))
    _ = write_bytes("keeper", "HATCH 1 pip\n", 10ms)
    scenarios.close("keeper")

    expect send("again", "HATCH 1 pip") == "ERR exists: there is already an animal called pip"
    expect send("reader", "SHOW ma").contains("chance of het albino: 1/3\n")
  })
}

test "a shutdown waits for a slow disk, and never denies a write that it gave up on" {
  (delay, reply) = each(
    (2s, "OK snow is defined"),
    (10s, "ERR down: that may or may not have been saved; it's safe to send it again"),
  )
  with_server(() => {
    send_all("keeper", ["TRAITS"])
    set_disk_fault(:slow(delay))
    _ = write_bytes("keeper", "TRAIT snow blended\n", 100ms)
    send_sigterm()
    expect write_bytes("keeper", "", 1s).bytes() == "{reply}\n"

    set_disk_fault(:ok)
    start([])
    expect send("after", "TRAITS") == "  snow: blended\nOK 1 trait"
  })
}
