// Whether each animal has any chance of having a gene, which is mostly known without its odds.
import ./inference { copies_odds }
import ./locus { Locus }
import ./settling { heirs, settled_copies }

// One copy never stops an animal giving either gene. So whichever members have it, their
// descendants that aren't clear and all the suggested members could have it too.
pub type Standing =
  | clear        // It lacks the gene, or is presumed to.
  | suggested    // It has it, or could have inherited it with no surprise.
  | suspected    // It has a chance, but only by way of a surprise.
  | unweighed    // It's a suspect, whose chance nobody asked for.
  | too_tangled  // It's a suspect, whose chance can't be worked out.

// Each member's standing. Weighing the suspects is slow, so that's left out unless one of these
// animals is among them.
pub fn standings(locus: Locus, animals: [Size]) -> List<Standing> {
  claim result.size == locus.members.size
  claim every at in animals { (result.get(at) != :clear) == may_carry(locus, at) }
  claim every at, standing in result {
    if locus.plainly_carries(at) { standing is :suggested }
  }

  rough = rough_standings(locus)
  if animals.any(at => rough[at] is :unweighed) {
    with_suspects_weighed(locus, rough)
  } else {
    rough
  }
}

// Whether a member isn't clear, once the suspects are weighed.
pub spec fn may_carry(locus: Locus, at: Size) -> Bool {
  if rough_standings(locus) returns rough {
    rough.get(at) != :clear
      and if rough.get(at) == :unweighed {
        if with_suspects_weighed(locus, rough) returns all { all.get(at) != :clear }
      }
  }
}

fn rough_standings(locus: Locus) -> List<Standing> {
  claim result.size == locus.members.size
  claim every at, standing in result {
    if locus.plainly_carries(at) { standing is :suggested }
  }

  settled = settled_copies(locus)
  has_gene = List.filled_by(settled.size, at => (settled[at] else locus.visible_copies(at)) > 0)
  is_heir = heirs(locus, has_gene)
  List.filled_by(settled.size, at => {
    if settled[at] == 0 { Standing.clear } else if is_heir[at] { :suggested } else { :unweighed }
  })
}

fn with_suspects_weighed(locus: Locus, rough: [Standing]) -> List<Standing> {
  claim result.size == rough.size
  claim every at, standing in rough { standing is :unweighed or result[at] == standing }

  suspects = List.filled_by(rough.size, at => Size(at)).filter(at => rough[at] is :unweighed)
  var all = List.filled_by(rough.size, at => rough[at])
  for index, found in copies_odds(locus, suspects) {
    all[suspects[index]] = match found {
      some(own) => if own.chance(0).is_one() { :clear } else { :suspected }
      none => :too_tangled
    }
  }

  all
}
