// layers SOURCE RULES [--count-type-hints] [--postpone-all]
import cli
import io
import system
import ./findings { Findings }
import ./postponements
import ./project { Project }
import ./report
import ./rules { InvalidRule, Rules }

// Checks the imports of the Python code in the folder SOURCE against the file RULES, and suggests
// imports to remove to break each cycle. RULES lists the layers from the highest down, as in
// "layer screens: shop.screens, shop.cli", and any exceptions, as in "allow shop.db -> shop.cli".
// An import that has to go later is listed as in "postpone shop.db -> shop.screens".
// One that shouldn't be suggested for removal is listed as in "keep shop -> shop.cart".
data Options {
  source: cli.File,
  rules: cli.File,
  count_type_hints: Bool,  // treat imports under TYPE_CHECKING like any others
  postpone_all: Bool,      // print the postpone lines to add to RULES, in place of the report
}

Options is cli.Cli { source as "SOURCE", rules as "RULES" }

table Verdict | exit_code: u8 {
  passed      | 0
  failed      | 1
  incomplete  | 2
}

// An error comes first, since with a module unread the problems that were found may not be all.
spec fn exit_code_for(project: Project, findings: Findings) -> Int {
  is_clean = findings.chains.is_empty()
    and findings.cuts.is_empty()
    and findings.unmatched_exceptions.is_empty()
    and findings.unmatched_keeps.is_empty()
    and findings.unmatched_members.is_empty()
    and findings.postponements.needless.is_empty()

  if project.errors.size > 0 { 2 } else if is_clean { 0 } else { 1 }
}

fn verdict(project: Project, findings: Findings) -> Verdict {
  claim result.exit_code == exit_code_for(project, findings)

  if not project.errors.is_empty() { return :incomplete }
  if findings.problem_count() > 0 { :failed } else { :passed }
}

fn run(options: Options) -> Verdict {
  // The verdict and the report are both about the whole project that was read, under its rules.
  claim before Findings.of(project, rules, count_type_hints) {
    (any Project.read(_) returned found { found == project })
      and (any Rules.parse(_) returned parsed { parsed == rules })
      and count_type_hints == options.count_type_hints
  }

  claim if succeeds and not options.postpone_all {
    any Findings.of(project, _, _) returned findings {
      result.exit_code == exit_code_for(project, findings)
        and report.render(findings, project, _, _) called
    }
  }

  claim before postpone_all(project, rules, count_type_hints, _) {
    (any Project.read(_) returned found { found == project })
      and (any Rules.parse(_) returned parsed { parsed == rules })
      and count_type_hints == options.count_type_hints
  }

  claim if succeeds and options.postpone_all {
    any postpone_all(_, _, _, _) returned outcome { result == outcome }
  }

  rules = Rules.parse(io.read_text(options.rules.path()))
  project = Project.read(options.source.path())
  if project.sources().is_empty() and project.errors.is_empty() { fail NoModules {} }

  places = report.Places { source: options.source.text(), rules: options.rules.text() }
  if options.postpone_all {
    return postpone_all(project, rules, options.count_type_hints, places)
  }

  findings = Findings.of(project, rules, options.count_type_hints)
  io.write_stdout(report.render(findings, project, rules, places))
  verdict(project, findings)
}

// What it prints is likely to be appended to the rules, so that's the whole list or nothing.
fn postpone_all(
  project: Project,
  rules: Rules,
  count_type_hints: Bool,
  places: report.Places,
) -> Verdict {
  claim if succeeds {
    result.exit_code == if project.errors.size > 0 { 2 } else { 0 }
  }

  claim if project.errors.size > 0 { io.write_stdout never called }

  if not project.errors.is_empty() {
    io.print_error(report.render_errors(project, rules, places).trim_end())
    return :incomplete
  }

  added = postponements.to_add(project, rules, count_type_hints)
  io.write_stdout(report.render_postponements(added, project))
  :passed
}

// The user probably named the wrong folder, which mustn't look like a pass.
type NoModules {}

fn main() -> u8 {
  claim every run(_) returned outcome { result == outcome.exit_code }
  claim if run failed _ { result == 2 }
  claim run called or cli.report called

  options = cli.read<Options>("layers") catch e { return cli.report(e) }
  outcome = run(options) catch failure {
    message = match failure {
      io.Error(e) => e.unquoted()
      InvalidRule(e) => "{options.rules.text()}:{e.line}: {e.message}"
      NoModules(_) => "{options.source.text()}: there are no Python modules here"
      report.UnwritableName(e) => "the name '{e.name}' can't be written in {options.rules.text()}"
    }

    return io.report(Verdict.incomplete.exit_code, "layers: {system.unquoted_line(message)}")
  }

  outcome.exit_code
}
