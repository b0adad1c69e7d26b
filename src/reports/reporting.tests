// The other files in this folder test whole reports and patches, each on one subject.
import ../advice { advise }
import ../report { patch, report }
import ../samples { parse_files }

pub fn report_on(name: Str, source: Str) -> Text { report_on_files([(name, source)]) }

pub fn report_on_files(files: [(Str, Str)]) -> Text {
  tree = parse_files(files)
  report(tree, advise(tree))
}

pub fn patch_for(files: [(Str, Str)]) -> Text {
  tree = parse_files(files)
  patch(tree, advise(tree)).utf8_lossy()
}
