// Settles the copies of each animal that needs no weighing, which keeps the tables of odds small.
import ./locus { Locus }
import ./mendel { Copies }

// Each member's copies, or none if they're unsettled.
pub fn settled_copies(locus: Locus) -> List<Copies?> {
  claim keeps_carriers(locus, result)

  witnesses = locus.witnesses()
  fewest = List.filled_by(witnesses.size, at => if witnesses[at] is none {
    locus.visible_copies(at)
  } else {
    1
  })

  may_have = may_have_gene(locus, fewest.map(copies => copies > 0))
  List.filled_by(witnesses.size, at => {
    is_unsettled = locus.can_hide_copy(at) and witnesses[at] is none and may_have[at]
    if is_unsettled { none } else { some(Copies(fewest[at])) }
  })
}

// The members that may have the gene without a needless surprise. It can come down from an animal
// that has it or was said to. If one has it from no such source, each of its ancestors is a
// suspect, which means a possible source of that surprise.
fn may_have_gene(locus: Locus, has_gene: [Bool]) -> List<Bool> {
  may_have = heirs(locus, has_gene)
  var is_suspect = List.filled(has_gene.size, false)
  for at, member in reverse locus.members {
    if is_suspect[at] or (has_gene[at] and not member.has_parent_in(may_have)) {
      for parent in member.parents() { is_suspect[parent] = true }
    }
  }

  mark_descendants(locus, edit is_suspect)
  List.filled_by(has_gene.size, at => may_have[at] or is_suspect[at])
}

// The members that have the gene or were said to, and their descendants.
pub fn heirs(locus: Locus, has_gene: [Bool]) -> List<Bool> {
  var marks =
    List.filled_by(has_gene.size, at => has_gene[at] or locus.members[at].stated.numerator > 0)
  mark_descendants(locus, edit marks)
  marks
}

fn mark_descendants(locus: Locus, edit marks: List<Bool>) {
  for at, member in locus.members {
    if member.has_parent_in(marks) { marks[at] = true }
  }
}

pub spec fn keeps_carriers(locus: Locus, settled: [Copies?]) -> Bool {
  settled.size == locus.members.size and every at, copies in settled {
    if locus.plainly_carries(at) { (copies else locus.visible_copies(at)) > 0 }
  }
}
