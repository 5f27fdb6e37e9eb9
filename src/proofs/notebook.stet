part of notebook

// No two entries have one name, so whatever copies they're given can be given by name.
proof fn has_genes(book: Notebook, copies: [Copies]) {
  require copies.size == book.entries.size
  claim any genes: Genes { book.in_order(genes) == copies }

  prove book.in_order(by_name(book, copies)) == copies
}

spec fn by_name(book: Notebook, copies: [Copies]) -> Genes {
  claim if copies.size <= book.entries.size {
    every at, own in copies { result.get(book.entries[at].name) == own }
  }

  if not 0 < copies.size <= book.entries.size { return SpecMap<Name, Copies>() }
  last = copies.size - 1
  by_name(book, copies[..last]).with_entry(book.entries[last].name, copies[last])
}
