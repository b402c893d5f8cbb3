// Keeps a template in a file.
import file_changes { Snapshot }
import io
import ./starter
import ./template { Template }

// `known` is what the file held when it was last read or written here.
pub type TemplateFile { path: Path, known: Snapshot }

// A file that doesn't exist yet gives the starter's template, and isn't created until it's saved.
pub fn open(take path: Path) -> (TemplateFile, Template) {
  claim never uses files except [file_changes.snapshot]

  // The bytes that the template came from are the ones that a save will expect to find.
  claim if succeeds {
    last file_changes.snapshot returned seen and result.0.known == seen
  }

  claim if succeeds and result.0.known.bytes is some(source) {
    result.1 == template.from_json(source)
  }

  known = file_changes.snapshot(path)
  opened = if known.bytes is some(source) {
    template.from_json(source)
  } else {
    starter.first_template
  }

  (TemplateFile { path, known }, opened)
}

// Fails with `changed` if someone else has changed the file, unless it's told to overwrite that.
pub fn TemplateFile.save(edit self, template: Template, overwrites: Bool) {
  claim never uses files except [io.update, Snapshot.replace_if_unchanged]
  claim before io.update(path, _, _, _) { overwrites and path == old @path }
  claim before Snapshot.replace_if_unchanged(expected, path, written, _) {
    expected == old @known and path == old @path and holds(written, template)
  }

  claim succeeds == (io.update returned _ or Snapshot.replace_if_unchanged returned _)
  claim if succeeds {
    @known.bytes is some(written) and holds(written, template)
  } else {
    @known == old @known
  }

  text = template.to_json()
  if overwrites {
    // Unlike `io.save`, this takes turns with another designer's save, so neither is lost.
    io.update(@path, _ => {
      claim holds(result, template)

      template.to_json().into_bytes()
    })
  } else {
    @known.replace_if_unchanged(@path, text)
  }

  @known = Snapshot { bytes: text.into_bytes() }
}

// Saves the template in a new file, and returns its path. Only the user can read the file, since
// the sales may have real cardholders' names.
pub fn save_aside(template: Template) -> Path {
  claim never uses files except [io.make_folders, io.save_new_private]
  claim before io.save_new_private(_, written, _) { holds(written, template) }
  claim if succeeds { io.save_new_private returned _ }

  io.make_folders("unsaved-receipts")

  // Runs that one signal stops all get here in the same millisecond, so the name may be taken.
  var number = Clock.now().ms()
  loop {
    path: Path = "unsaved-receipts/{number}.json"
    io.save_new_private(path, template.to_json()) catch io.Error { reason: :exists, .. } {
      number += 1
      continue
    }

    return path
  }
}

// Whether a file with these bytes opens as that template.
spec fn holds(source: [u8], saved: Template) -> Bool {
  template.from_json(source) returns opened and opened == saved
}
