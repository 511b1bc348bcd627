// Finds where a symbolic link leads, without looking outside the source folder.
import file_details
import io
import system

const max_symlinks = 40  // Linux follows no more than this, and takes the rest for a loop.

// Whether a symlink below `folder` leads to a plain file that's also below it. io.stat would tell,
// but it prints a warning for one that leads out, which a project that passes may well have.
pub fn leads_to_file(folder: Path, symlink: Str) -> Bool {
  top = names_in(io.real_path(folder))
  var reached = copy top, pending = names_in(symlink).reversed(), symlink_count = 0
  while pending.pop() is some(name) {
    if name == ".." { _ = reached.pop() } else { reached.push(name) }
    if top.strip_prefix(reached) is not none { continue }
    below = reached.strip_prefix(top) else return false

    path = folder.inside(below.join("/")) else panic("those are all plain names")
    match file_details.metadata(path, follow: false)?.kind {
      some(:file) => return pending.is_empty()
      some(:folder) => {}
      some(:link) if symlink_count < max_symlinks => {
        symlink_count += 1
        target = system.decode_file_name(file_details.link_target(path))
        reached.truncate(if target.starts_with("/") { 0 } else { reached.size - 1 })
        pending += names_in(target).reversed()
      }
      else => return false
    }
  }

  false
}

fn names_in(path: Str) -> List<Text> {
  path.split('/').filter(name => name is not "" | ".").map(name => Text(name))
}
