// The imports between a project's modules, which are known here only by their numbers.
// `import` is a keyword, so throughout the program a variable that holds one is called a link.
import ./scanner { Line }

// An import that's written, or a load: the import of a package that Python makes on the way to one.
pub data Import {
  importer: Size,
  imported: Size,
  line: Line,
  is_type_hint: Bool = false,
  on_way_to: Size? = none,  // for a load, the module that the line names
}

// An importer, and a module that it imports.
pub type Ends = (Int, Int)

pub fn Import.ends(self) -> Ends { (@importer, @imported) }

// The ends of the import that's written, even if this is only one of its loads.
pub fn Import.written_ends(self) -> Ends { (@importer, @on_way_to else @imported) }

// What's left if the imports with these ends are removed, and their loads with them.
pub fn without(links: [Import], removed: Set<Ends>) -> List<Import> {
  claim every link: Import {
    result.has(link) == (links.has(link) and not removed.has(link.written_ends()))
  }

  links.filter(link => not removed.has(link.written_ends()))
}

// Whether `links` are all among `imports`, and lead step by step from one module to the other.
pub spec fn is_chain(imports: [Import], links: [Import], from: Int, to: Int) -> Bool {
  end_of(links, from) == to and every at, link in links {
    imports.has(link) and link.importer == (if at == 0 { from } else { links[at - 1].imported })
  }
}

pub spec fn end_of(links: [Import], from: Int) -> Int {
  if links.size == 0 { from } else { links[links.size - 1].imported }
}

pub spec fn leads_to(imports: [Import], from: Int, to: Int) -> Bool {
  any links: [Import] { is_chain(imports, links, from, to) }
}

pub spec fn is_shortest_chain(imports: [Import], links: [Import], from: Int, to: Int) -> Bool {
  is_chain(imports, links, from, to) and every other: [Import] {
    if is_chain(imports, other, from, to) { links.size <= other.size }
  }
}

pub type ImportGraph {
  pub readonly module_count: Size,
  pub readonly imports: List<Import>,
  pub readonly by_importer: List<List<Import>>,
}
  claim @by_importer.size == @module_count
  claim every link in @imports {
    link.importer < @module_count
      and link.imported < @module_count
      and @by_importer[link.importer].has(link)
  }
  claim every module, links in @by_importer {
    every link in links { link.importer == module and @imports.has(link) }
  }

pub fn ImportGraph.new(module_count: Size, imports: [Import]) -> ImportGraph {
  require imports.all(link => link.importer < module_count and link.imported < module_count)
  claim result.module_count == module_count and result.imports == imports

  var by_importer = List.filled(module_count, List<Import>())
  for link in imports { by_importer[link.importer].push(link) }

  ImportGraph { module_count, imports, by_importer }
}

pub fn ImportGraph.add(edit self, link: Import) {
  require link.importer < @module_count, link.imported < @module_count
  claim @module_count == old @module_count and @imports == old @imports + [link]

  @imports.push(link)
  @by_importer[link.importer].push(link)
}
