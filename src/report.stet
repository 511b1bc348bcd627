// Words the findings. Places are written as FILE:LINE, which editors and terminals can open.
import printf
import ./chains { Chain }
import ./cycles { Tangle }
import ./findings { Findings }
import ./imports { Ends, Import }
import ./project { Project }
import ./remarks { Remark }
import ./rules { ImportRule, Rules, can_name }

// The operands as the user wrote them, so that the report's paths work from the same folder.
pub data Places { source: Str, rules: Str }

pub fn render(findings: Findings, project: Project, rules: Rules, places: Places) -> Text {
  var report = Report { project, rules, places }

  imports = by_ends(findings.imports)
  report.add_postponed(findings.postponements.needed, imports)
  report.add_chains("Forbidden", findings.chains, by_ends(findings.steps))
  for tangle in findings.tangles { report.add_tangle(tangle, imports) }
  report.add_overruled(findings.overruled_keeps)
  report.add_unmatched_rules(findings)
  report.add_chains(
    "Through type hints, not counted",
    findings.hinted_chains,
    by_ends(findings.steps_with_hints),
  )
  report.add_remarks("Skipped", project.skipped)
  report.add_remarks("Errors", project.errors)
  report.add_summary(findings.problem_count(), findings.postponements.needed.size)
  report.text
}

// Why there's no telling what to postpone.
pub fn render_errors(project: Project, rules: Rules, places: Places) -> Text {
  var report = Report { project, rules, places }
  report.add_remarks("Errors", project.errors)
  report.add_error_count()
  report.text
}

pub data UnwritableName { name: Text }

// The lines to append to the rules, whose last line may have no ending.
pub fn render_postponements(added: Set<Ends>, project: Project) -> Text {
  if added.is_empty() { return "" }

  var text = "\n"
  for (importer, imported) in added {
    text.add("postpone {name_in_rules(project, importer)} -> {name_in_rules(project, imported)}\n")
  }

  text
}

// A control character can't be printed, and with it replaced the rule would match nothing.
fn name_in_rules(project: Project, module: Int) -> Text {
  name = project.modules[module].name
  if not can_name(name) or printf.replace_control_chars(name) != name {
    fail UnwritableName { name }
  }

  name
}

type Report { project: read Project, rules: read Rules, places: Places, text: Text = "" }

// All that would keep a step alive, by the step's ends.
type Repeats = Map<Ends, List<Import>>

fn by_ends(steps: [Import]) -> Repeats { steps.group_by(link => link.ends()) }

// A helper that 50 modules import, and that imports 50 screens, makes 2,500 chains out of 100
// imports. So an indirect chain is only written out if it has a step that hasn't been shown.
fn worth_writing(chains: [Chain]) -> List<Chain> {
  claim every chain in result { chains.has(chain) }
  claim every chain in chains {
    every link in chain.links { shows(result, link) }
  }

  var written = List<Chain>(), shown = Set<Import>()
  for at, chain in chains {
    invariant every link: Import {
      if shown.has(link) { shows(written, link) }
    }

    invariant every done in chains[..at] {
      every link in done.links { shown.has(link) }
    }

    if chain.links.size > 1 and chain.links.all(link => shown.has(link)) { continue }

    shown.extend(chain.links)
    written.push(chain)
  }

  written
}

spec fn shows(chains: [Chain], link: Import) -> Bool {
  any chain in chains { chain.links.has(link) }
}

fn Report.add_postponed(edit self, postponed: Set<Ends>, repeats: Repeats) {
  @add_section("Postponed, not counted", postponed.map(ends => @step(repeats[ends][0], repeats)))
}

fn Report.add_chains(edit self, title: Str, chains: [Chain], repeats: Repeats) {
  written = worth_writing(chains)
  for chain in written {
    heading = "{title}: {@with_layer(chain.from)} depends on {@with_layer(chain.to)}"
    @add_section(heading, chain.links.map(link => @step(link, repeats)))
  }

  folded_count = chains.size - written.size
  if folded_count > 0 {
    @add_line("{title}: {folded_count.with_noun("more chain")}, made only of the imports above")
    @add_line("")
  }
}

fn Report.add_tangle(edit self, tangle: Tangle, repeats: Repeats) {
  var lines = List<Text>()
  for cut in tangle.cuts {
    imported = @name(cut.link.imported)
    lines.push("{@place(cut.link)}: remove the import of {imported}, which leads back here:")
    for link in cut.way_back { lines.push("  {@step(link, repeats)}") }
  }

  names = tangle.modules.map(module => @name(module))
  @add_section("Cycles among {names.size.with_noun("module")}: {names.join(", ")}", lines)
}

fn Report.add_overruled(edit self, keeps: [ImportRule]) {
  lines = keeps.map(rule => @quote("keep", rule))
  @add_section("Kept imports that are cut anyway, since a whole cycle is kept", lines)
}

fn Report.add_unmatched_rules(edit self, findings: Findings) {
  file = @places.rules
  exceptions = findings.unmatched_exceptions.map(rule => @quote("allow", rule))
  needless = findings.postponements.needless.map(rule => @quote("postpone", rule))
  keeps = findings.unmatched_keeps.map(rule => @quote("keep", rule))
  members = findings.unmatched_members.map(((layer, member)) => "{file}:{layer.line}: {member}")
  @add_section("Exceptions that match no import", exceptions)
  @add_section("Postponements that aren't needed", needless)
  @add_section("Kept imports that don't exist", keeps)
  @add_section("Layer members that match no module", members)
}

fn Report.add_remarks(edit self, heading: Str, remarks: [Remark]) {
  @add_section(heading, remarks.map(remark => {
    line = remark.line.map(number => ":{number}") else ""
    "{@path(remark.file)}{line}: {remark.message}"
  }))
}

fn Report.add_summary(edit self, problem_count: Int, postponed_count: Int) {
  sources = @project.sources()
  modules = sources.size.with_noun("module")
  unlayered = sources.count(module => @rules.depth_of(module.name) is none).with_commas()
  imports = @project.imports.size.with_noun("import")
  var problems = problem_count.with_noun("problem")
  if postponed_count > 0 { problems.add(", {postponed_count.with_commas()} postponed") }
  @add_line("Checked {modules} ({unlayered} in no layer) and {imports}: {problems}.")
  @add_error_count()
}

fn Report.add_error_count(edit self) {
  if not @project.errors.is_empty() {
    @add_line("The check is incomplete, because of {@project.errors.size.with_noun("error")}.")
  }
}

// A section with nothing in it is left out.
fn Report.add_section(edit self, heading: Str, lines: [Text]) {
  if lines.is_empty() { return }
  @add_line(heading)
  for line in lines { @add_line("  {line}") }
  @add_line("")
}

// Names come from other people's files, and mustn't be able to forge a line or drive the terminal.
fn Report.add_line(edit self, line: Str) { @text.add("{printf.replace_control_chars(line)}\n") }

// One step of a chain, with any other lines that would keep it alive if this one were removed.
fn Report.step(self, link: Import, repeats: Repeats) -> Text {
  var step = "{@place(link)}: imports {@name(link.on_way_to else link.imported)}"
  if link.is_type_hint { step.add(" for type hints") }
  if link.on_way_to is not none { step.add(", which loads {@name(link.imported)}") }

  // One line may load a package by several of its imports.
  alike = repeats.get(link.ends()) else panic("a chain's steps are among those that were searched")
  var lines = alike.map(other => other.line).filter(line => line != link.line)
  lines.dedup()
  if not lines.is_empty() {
    step.add(" (also {lines.map(line => "line {line}").join(", ")})")
  }

  step
}

fn Report.quote(self, keyword: Str, rule: ImportRule) -> Text {
  "{@places.rules}:{rule.line}: {keyword} {rule.importer} -> {rule.imported}"
}

fn Report.with_layer(self, module: Size) -> Text {
  depth = @rules.depth_of(@name(module)) else panic("a forbidden chain's ends are in layers")
  "{@name(module)} ({@rules.layers[depth].name})"
}

fn Report.name(self, module: Int) -> Str { @project.modules[module].name }

fn Report.place(self, link: Import) -> Text {
  "{@path(@project.modules[link.importer].source_file())}:{link.line}"
}

fn Report.path(self, file: Str) -> Text {
  parts = "{@places.source}/{file}".split('/').filter(part => part is not "" | ".").join("/")
  if @places.source.starts_with("/") { "/{parts}" } else { parts }
}
