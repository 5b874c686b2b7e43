// Saves what a command has made, or prints it if there's no path.
import io
import ./failure { Failure }
import ./input { Input }

pub fn write(out: Path?, text: Str) {
  io.save_or_print(out, add => add(text)) catch e { fail Failure.write_failed("{e}") }
}

// Refuses to replace an input that the picture was made from. That's checked here, just before the
// save, since a file may have been moved or linked while the picture was being drawn.
pub fn write_picture(out: Path?, picture: Str, made_from: [Input]) {
  if out is some(path) {
    for source in made_from {
      would_replace = source.is_at(path) catch e { fail Failure.write_failed("{e}") }
      if would_replace {
        fail Failure.bad_input("the picture would replace the {source.kind.name} file")
      }
    }
  }

  write(out, picture)
}
