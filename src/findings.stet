// What the records say about a copy of a trait that an animal may be hiding.
import ./inference
import ./locus { Locus }
import ./mendel { Copies }
import ./notebook { Notebook }
import ./odds { Fraction, Odds }
import ./records { Name }
import ./state { State }

pub type Finding =
  | in_plain_sight                // Its look tells how many copies it has.
  | proven_single(witness: Size)  // This parent or child proves that it has exactly one.
  | presumed_absent               // Nothing suggests a hidden copy, though nothing rules one out.
  | possible(Fraction)
  | presumed_present  // It would take a surprise for it not to hide one.
  | too_tangled

// A second witness adds nothing to a proof.
pub fn Finding.says_same_as(self, other: Finding) -> Bool {
  match (self, other) {
    (:proven_single(_), :proven_single(_)) => true
    (:possible(a), :possible(b)) => a.equals(b)
    else => self == other
  }
}

// Whether a finding is a proof only if the records leave no alternative, and is one for a het whose
// parent or child shows the trait.
pub spec fn Finding.is_fair(self, saved: State, name: Name, trait_name: Name) -> Bool {
  if self is :proven_single(_) {
    saved.proves_one_copy(name, trait_name)
  } else {
    not saved.is_plainly_het(name, trait_name)
  }
}

// An animal's finding is the same whichever others are asked about.
pub fn findings(book: Notebook, trait_name: Name, animals: [Size]) -> List<Finding> {
  claim result.size == animals.size
  claim every index, found in result {
    book.entries.get(animals[index]) is some(entry)
      and found.is_fair(book.saved, entry.name, trait_name)
  }

  findings_at(book.locus(trait_name), animals)
}

fn findings_at(locus: Locus, animals: [Size]) -> List<Finding> {
  claim result.size == animals.size

  // Whatever the odds say, a proof means that the records leave no alternative.
  claim every copies: [Copies] {
    every index, found in result {
      if found is :proven_single(_) and locus.is_explained_by(copies) {
        copies[animals[index]] == 1
      }
    }
  }

  claim every index, at in animals {
    locus.members.get(at) is some(member)
      and if member.look is :normal and locus.plainly_carries(at) {
        result[index] is :proven_single(_)
      }
  }

  witnesses = locus.witnesses()
  all_odds = inference.copies_odds(locus, animals)
  var all = List<Finding>()
  for index, at in animals {
    all.push(
      if witnesses[at] is some(witness) {
        :proven_single(witness)
      } else {
        unproven(locus, at, all_odds[index])
      }
    )
  }

  all
}

fn unproven(locus: Locus, at: Size, copies_odds: Odds?) -> Finding {
  if not locus.can_hide_copy(at) { return :in_plain_sight }

  chance = (copies_odds else return :too_tangled).chance(locus.visible_copies(at) + 1)
  if chance.is_zero() {
    :presumed_absent
  } else if chance.is_one() {
    :presumed_present
  } else {
    :possible(chance)
  }
}
