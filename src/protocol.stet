// Parses a line into a request.
import ./mendel { Mode }
import ./records { Name }
import ./reply { Refusal }

pub type Request = query(Query) | command(Command) | help | quit

pub type Query = | traits

pub type Command = | define_trait(name: Name, mode: Mode)

pub const usages: List<Text> = ["TRAIT name dominant|recessive|blended", "TRAITS", "HELP", "QUIT"]

pub fn parse(line: [u8]) -> Request {
  text = line.utf8_lossy().lower_ascii().replace(",", " ")
  words = text.words().list()
  match words[..] {
    ["trait", name, mode] => :command(:define_trait(parse_trait_name(name), parse_mode(mode)))
    ["traits"] => :query(:traits)
    ["help"] => :help
    ["quit"] => :quit
    else => fail misuse(words.first() else "")
  }
}

fn misuse(verb: Str) -> Refusal {
  forms = usages.filter(usage => usage.cut(' ').0.equals_no_case_ascii(verb))
  if forms.is_empty() {
    return Refusal(:unknown, "that isn't a command; HELP lists them")
  }

  Refusal(:usage, forms.join(", or "))
}

fn parse_name(word: Str) -> Name {
  Name.of(word) else fail Refusal(:usage, "a name is 1 to 40 of a-z, 0-9, - and _")
}

// A trait's name stands among other words in descriptions and labels, so it mustn't look like them.
fn parse_trait_name(word: Str) -> Name {
  name = parse_name(word)
  if not name[0].is_letter() { fail Refusal(:usage, "a trait's name begins with a letter") }
  if word is "normal" | "het" | "super" | "sire" | "dam" | "proven" | "presumed" | "possible" {
    fail Refusal(:usage, "{name} can't be a trait's name")
  }

  name
}

fn parse_mode(word: Str) -> Mode {
  Mode.from_name(word) else fail Refusal(:usage, "a trait is dominant, recessive or blended")
}
