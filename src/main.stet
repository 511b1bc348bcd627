// layers FILE
import cli
import io
import ./scanner { Scanner }

// Lists the imports in a Python file.
data Options { file: cli.File }

Options is cli.Cli { file as "FILE" }

fn main() -> u8 {
  options = cli.read<Options>("layers") catch e { return cli.report(e) }
  source = io.read(options.file.path()) catch e { return io.report(2, "layers: {e}") }
  statements = Scanner.find_imports(source) catch e { return io.report(2, "layers: {e.message}") }
  for statement in statements { Console.print("{statement.line}: {statement.module}") }
  0
}
