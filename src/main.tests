// These tests run the real main on a simulated network, disk and clock.
import server/scenarios { power_loss, set_disk_fault, start, write_bytes }

with scenarios

const greeting = "OK Gecko Pairing Notebook; HELP lists the commands\n"

fn with_server(scenario: fn()) { scenarios.run(main, settings: ["--port", "8090"], scenario) }

// Sends a line on the named connection, which stays open. Returns the reply, without any greeting.
fn send(connection: Str, line: Str) -> Text {
  write_bytes(connection, "{line}\n", 10s).bytes().utf8_lossy().trim_prefix(greeting).trim_end()
}

test "the server greets, skips blank lines, and hangs up after QUIT" {
  with_server(() => {
    reply = write_bytes("keeper", "\r\ntraits\r\nQUIT\r\nTRAITS\r\n", 1s)
    expect reply.bytes() == "{greeting}OK 0 traits\nOK goodbye\n"
    expect reply.is_closed()
  })
}

test "a stranger's protocol ends the connection, but a keeper's typing mistake doesn't" {
  with_server(() => {
    expect write_bytes("stranger", "EHLO there\nTRAIT snow blended\n", 1s).is_closed()
    expect send("keeper", "HELP").contains("  TRAITS\n")
    expect send("keeper", "TRIATS") == "ERR unknown: that isn't a command; HELP lists them"
    expect send("keeper", "TRAITS") == "OK 0 traits"
  })
}

test "a line that's too long is refused" {
  with_server(() => {
    expect send("keeper", "x".repeat(4_097)) == "ERR usage: a line has at most 4096 bytes"
  })
}

test "a confirmed write survives a power failure, and one that couldn't be saved isn't seen" {
  with_server(() => {
    expect send("before", "TRAIT snow blended") == "OK snow is defined"
    power_loss()
    start([])

    set_disk_fault(:full)
    expect send("after", "TRAIT albino recessive") == "ERR down: that wasn't saved; try again later"
    expect send("after", "TRAITS") == "  snow: blended\nOK 1 trait"
  })
}
