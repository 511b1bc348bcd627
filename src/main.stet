// layers SOURCE
import cli
import io
import ./project { Project }

// Lists the imports between a Python project's modules.
data Options { source: cli.File }

Options is cli.Cli { source as "SOURCE" }

fn main() -> u8 {
  options = cli.read<Options>("layers") catch e { return cli.report(e) }
  project = Project.read(options.source.path()) catch e { return io.report(2, "layers: {e}") }
  for found in project.imports {
    file = project.modules[found.importer].file
    Console.print("{file}:{found.line}: imports {project.modules[found.imported].name}")
  }

  0
}
