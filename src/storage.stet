// Keeps a template in a file.
import file_changes { Snapshot }
import io
import ./starter
import ./template { Template }

// `known` is what the file held when it was last read or written here.
pub type TemplateFile { path: Path, known: Snapshot }

// A file that doesn't exist yet gives the starter's template, and isn't created until it's saved.
pub fn open(take path: Path) -> (TemplateFile, Template) {
  known = file_changes.snapshot(path)
  opened = if known.bytes is some(source) {
    template.from_json(source)
  } else {
    starter.first_template
  }

  (TemplateFile { path, known }, opened)
}

// Fails with `changed` if someone else has changed the file, unless it's told to overwrite that.
pub fn TemplateFile.save(edit self, template: Template, overwrites: Bool) {
  text = template.to_json()
  if overwrites { io.save(@path, text) } else { @known.replace_if_unchanged(@path, text) }
  @known = Snapshot { bytes: text.into_bytes() }
}

// Saves the template in a new file, and returns its path.
pub fn save_aside(template: Template) -> Path {
  io.make_folders("unsaved-receipts")
  path: Path = "unsaved-receipts/{Clock.now().ms()}.json"
  io.save_new(path, template.to_json())
  path
}
