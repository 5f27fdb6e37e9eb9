// Helpers that carry out requests as talk.stet does, but with no network or disk.
import random { Rng }
import ./commands
import ./notebook { Notebook }
import ./protocol { Request }
import ./records { Animal, Morph, Name, Season }
import ./reply { Reply }
import ./reports
import ./state { State }

pub fn send(edit state: State, line: Str) -> Text {
  request = protocol.parse(line) catch refusal { return refusal.text().trim_end() }
  carry_out(edit state, request)
}

// What CONFIRM does after a trial of these two.
pub fn confirm(edit state: State, first: Name, second: Name) -> Text {
  carry_out(edit state, :command(:open_season(first, second)))
}

// A refused request's draft is discarded.
fn carry_out(edit state: State, request: Request) -> Text {
  var draft = copy state
  reply = respond(edit draft, request) catch refusal { return refusal.text().trim_end() }
  state = draft
  reply.text().trim_end()
}

fn respond(edit state: State, request: Request) -> Reply {
  match request {
    :query(query) => reports.answer(Notebook.of(state), query)
    :command(command) => {
      (event, book) = commands.run(edit state, command)
      reports.announce(book, event)
    }
    else => panic("that request needs a connection")
  }
}

// ## Setting up, where a refusal would leave a test checking the wrong thing

pub fn expect_ok(reply: Str) {
  expect reply.lines().last() is some(last) and last.starts_with("OK ")
}

pub fn send_ok(edit state: State, line: Str) { expect_ok(send(edit state, line)) }

pub fn send_all(edit state: State, lines: [Str]) {
  for line in lines { send_ok(edit state, line) }
}

pub fn confirm_ok(edit state: State, first: Name, second: Name) {
  expect_ok(confirm(edit state, first, second))
}

// The words are those that follow ANIMAL, as in "pa male albino".
pub fn enter(edit state: State, words: Str) {
  expect send(edit state, "ANIMAL {words}").ends_with("OK {words.cut(' ').0} is recorded")
}

pub fn enter_all(edit state: State, animals: [Str]) {
  for words in animals { enter(edit state, words) }
}

// ## Notebooks to begin with

pub fn state_after(lines: [Str]) -> State {
  var state = State {}
  send_all(edit state, lines)
  state
}

// The same, in a notebook that begins with a few traits of each kind.
pub fn rack(lines: [Str]) -> State {
  traits = [
    "TRAIT albino recessive",
    "TRAIT eclipse recessive",
    "TRAIT enigma dominant",
    "TRAIT snow blended",
  ]
  state_after(traits[..] + lines)
}

// The fewest sires and dams with which a colony's albino and enigma are too tangled to work out.
// It's the cheapest tangle to set up, and the one that a change in cost would undo first.
pub const barely_tangled_size = 13

// With this many, they're far over the limit.
pub const tangled_size = 16

// Sires m0, m1, ... and dams f0, f1, ..., who all show enigma and may carry albino.
pub fn founders(size: Size) -> State {
  var state = rack([])
  for at in 0..size {
    enter_all(edit state, [
      "m{at} male enigma 50% het albino",
      "f{at} female enigma 50% het albino",
    ])
  }

  state
}

// The founders, with an enigma from each sire and each dam.
pub fn colony(size: Size) -> State {
  var state = founders(size)
  morph = Morph { looks: Map.of_pairs([("enigma", :visual)]) }
  for at in 0..size * size {
    parents = ("m{at / size}", "f{at % size}")
    state.animals.insert("h{at}", Animal { sex: :unsexed, sire: parents.0, dam: parents.1, morph })
  }

  state
}

// The founders, with an open season for each sire and each dam, but no eggs yet.
pub fn busy_rack(size: Size) -> State {
  var state = founders(size)
  for at in 0..size * size {
    state.last_season += 1
    state.seasons.insert(state.last_season, Season { sire: "m{at / size}", dam: "f{at % size}" })
  }

  state
}

// Six animals, of which all but lily are listed as breeders.
pub fn breeding_group() -> State {
  rack([
    "ANIMAL mango male snow, het albino",
    "ANIMAL ghost male albino",
    "ANIMAL kiwi female snow, 50% het albino",
    "ANIMAL fern female het albino",
    "ANIMAL dot female",
    "ANIMAL lily female albino",
    "BREEDER mango ghost kiwi fern dot",
  ])
}

// Generation 0 is bought in, and its sires are said to have `hets`. In each later one, dam j has a
// son and a daughter by the next sire along. So m3-0 and f3-0 are f2-0's.
pub fn line_bred(sires: Size, dams: Size, generations: Size, hets: Str) -> State {
  var state = rack([])
  for at in 0..sires { enter(edit state, "m0-{at} male {hets}") }
  for at in 0..dams { enter(edit state, "f0-{at} female") }

  for generation in 1..=generations {
    for at in 0..dams {
      sire: Name = "m{generation - 1}-{(at + generation) % sires}"
      son = Animal { sex: :male, sire, dam: "f{generation - 1}-{at}", morph: Morph {} }
      state.animals.insert("f{generation}-{at}", Animal { ..son, sex: :female })
      state.animals.insert("m{generation}-{at}", son)
    }
  }

  state
}

// Adds g0 to g9 in three generations, with the odd ones female. The youngest may be albinos that
// nothing suggested, so their ancestors are suspected, and one that they share clears the others.
pub fn add_surprising_family(edit state: State, edit rng: Rng) {
  for at in 0..10 {
    sex = if at % 2 == 0 { "male" } else { "female" }
    elder = 4 * (at / 4 - 1)
    var parents = ""
    if at >= 4 and rng.below(8) > 0 { parents += " SIRE g{elder + 2 * rng.below(2)}" }
    if at >= 4 and rng.below(8) > 0 { parents += " DAM g{elder + 2 * rng.below(2) + 1}" }

    is_said_to_be_het = parents.is_empty() and rng.below(8) == 0
    is_albino = at >= 8 and rng.below(4) > 0
    morph = if is_albino { "albino" } else if is_said_to_be_het { "1/3 het albino" } else { "" }
    enter(edit state, "g{at} {sex}{parents} {morph}")
  }
}

// A reply's indented lines.
pub fn lines_of(reply: Str) -> List<Text> {
  reply.lines().filter_map(line => line.strip_prefix("  ").map(it => "{it}"))
}
