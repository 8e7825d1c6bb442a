// The files of one run, and the two checks that no two of them are the same file.
part of main

type NamedFile { path: Path, role: Text }

// There's a plate for each ink, or none at all.
type RunFiles { layout: NamedFile, diagram: NamedFile, print: NamedFile, plates: List<NamedFile> }

type Picture = diagram | print | plate(ink: Size)

fn RunFiles.new(options: Options, rough: Layout) -> RunFiles {
  RunFiles {
    layout: NamedFile { path: options.layout.path(), role: "the layout" },
    diagram: NamedFile { path: options.diagram?.path() else "circles.svg", role: "the diagram" },
    print: NamedFile { path: options.print?.path() else "lace.ppm", role: "the print" },
    plates: if options.plates is some(prefix) {
      rough.inks.map(ink => plate_file(prefix.path(), ink))
    } else {
      []
    },
  }
}

// An ink's name can't change the folder. A link there is followed, as one at the print's path is.
fn plate_file(prefix: Path, ink: Ink) -> NamedFile {
  path: Path = "{prefix}-{ink.name}.ppm"
  NamedFile { path: path.any_links(), role: "the {ink.name} plate" }
}

// This is the order in which they're read or saved.
fn RunFiles.in_order(self) -> List<NamedFile> {
  var files: List<NamedFile> = [@layout, @diagram, @print]
  files.extend(@plates)
  files
}

// Returns the picture's position in that order.
fn Picture.position(self) -> Int {
  match self {
    :diagram => 1
    :print => 2
    :plate(ink) => 3 + ink
  }
}

// Returns where to save a picture, and fails if that would now replace an earlier file. This is the
// check that keeps files safe, so call it just before the save.
fn RunFiles.guarded_path(self, picture: Picture) -> Path {
  claim never fails Failure { cause: :overlap, .. }

  (files, position) = (@in_order(), picture.position())
  refuse_same_file(files[..position], files[position])
  files[position].path
}

// Fails if any two are the same file. No save relies on this. It stops a run that's bound to be
// refused before it does any more. Two names for a new file can't be told apart until it exists, so
// it's worth asking again once the diagram or the print is saved.
fn RunFiles.refuse_clash_early(self) {
  claim never fails Failure { cause: :overlap, .. }
  claim if succeeds {
    files = @in_order()
    every second in 0..files.size {
      every first in 0..second {
        io.is_same_file(files[first].path, files[second].path) returned false
      }
    }
  }

  files = @in_order()
  for index, file in files { refuse_same_file(files[..index], file) }
}

fn refuse_same_file(others: [NamedFile], file: NamedFile) {
  claim never fails Failure { cause: :overlap, .. }
  claim if succeeds {
    every other in others { io.is_same_file(other.path, file.path) returned false }
  }

  for other in others {
    is_same = io.is_same_file(other.path, file.path) catch e { fail write_failed(e) }
    if is_same {
      fail bad_input("{other.role} and {file.role} can't be the same file")
    }
  }
}
