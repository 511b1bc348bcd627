// What there is to tell the user about a file or a folder below the source folder.
import io
import ./scanner { Line }

pub data Remark { file: Text, line: Line? = none, message: Text }

pub fn Remark.unreadable(file: Str, error: io.Error) -> Remark {
  Remark { file, message: "{error.reason}" }
}
