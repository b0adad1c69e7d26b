// Prints the advice, as a report for people or as a patch.
import diff
import printf
import ./advice { Advice, Plan, edited_source }
import ./choice { Container, Facts, choose }
import ./edits { Edit }
import ./operations { Sight }
import ./survey { Use }
import ./syntax { File, Tree }

type Report { tree: read Tree, text: Text = "" }

// A script's own text is quoted, so it mustn't be able to control the terminal.
fn Report.line(edit self, line: Str) {
  @text.add(line.split('\t').map(part => printf.replace_control_chars(part)).join("\t"))
  @text.add("\n")
}

pub fn report(tree: Tree, plan: Plan) -> Text {
  var out = Report { tree }
  scanned = plan.advice.count(each => each.depth() is not none)
  for at, each in plan.advice[..scanned] { out.add_advice(at + 1, each) }
  for definition in plan.definitions {
    file = tree.files[definition.file]
    out.line("Add to {file.name}, {place_of(file, definition)}:")
    out.add_code("+", definition.text)
    out.line("")
  }

  if scanned < plan.advice.size {
    out.line("These stay as they are, since no scan was found to repeat on them:")
    for each in plan.advice[scanned..] { out.line("   {out.title(each)}") }
    out.line("")
  }

  improved = plan.advice.count(each => each.container != :list)
  files = (tree.files.size - tree.excluded.size).with_noun("file", "files")
  out.line(
    "{improved.with_commas()} of {plan.advice.size.with_noun("list", "lists")} in {files} can be faster."
  )
  out.text
}

// Says where a file's new imports and helpers go.
fn place_of(file: File, definition: Edit) -> Text {
  line = file.line_at(definition.start)
  before = file.source[file.line_starts[line - 1]..definition.start]
  if before == "" {
    "above line {line}"
  } else {
    "in place of the `;` after `{before}` on line {line}"
  }
}

fn Report.title(self, advice: Advice) -> Text {
  "{advice.list.name} ({@tree.place(advice.list.home)})"
}

table verdict(container: Container) -> Str {
  :list           => "keep it as it is"
  :set            => "replace it with a set"
  :ordered_table  => "replace it with a keyed table (a dict of its items, in order)"
  :keyed_table    => "replace it with a keyed table (a dict of the items with each key, in order)"
  :queue          => "replace it with a queue (a deque)"
  :counted_queue  => "replace it with a queue (a deque) that counts its items"
  :companion      => "keep it, and add a companion index"
  :lazy_companion => "keep it, and add a companion index"
  :indexed_list   => "make it a list that carries a companion index"
  :counted_list   => "make it a list that carries a companion count of its items"
}

fn Report.add_advice(edit self, number: Int, advice: Advice) {
  @line("{number}. {@title(advice)}: {verdict(advice.container)}")
  @line("   {@observations(advice)}")
  if advice.container == :list { @line("   {@obstacle(advice)}") }
  if advice.facts.hashes_items(advice.container) {
    @line("   This assumes that its items can be hashed.")
  }

  if advice.container.speeds_up(:look_up) {
    for key in advice.list.keys() {
      @line(
        "   This assumes that every item has {key.of("item")}, which can be hashed, and which unseen code leaves alone."
      )
    }
  }

  mentions = mentions_in(advice)
  var passages = find_passages(@tree, mentions.flat_map(mention => mention.edits))
  for mention in mentions {
    if mention.use.is_slow or advice.container != :list {
      @add_mention(advice, mention, edit passages)
    }
  }

  @line("")
}

// A line of a list's entry, which is about one of its uses or its indirect scans.
data Mention { use: Use, edits: List<Edit> = [], is_faster: Bool = false }

// The slow scans come first, from the deepest, and ties are in the order of the source.
fn mentions_in(advice: Advice) -> List<Mention> {
  direct = advice.steps.map(step => Mention {
    use: step.use,
    edits: step.edits,
    is_faster: advice.container.speeds_up(step.use.operation),
  })

  indirect = advice.list.indirect_scans.map(use => Mention { use })
  (direct + indirect).sorted_by(
    each => (if each.use.is_slow { -each.use.depth } else { 1 }, Int(each.use.node))
  )
}

fn Report.observations(self, advice: Advice) -> Text {
  if advice.facts.operations.any(operation => operation.is_unseen()) {
    return "Order, duplicates and positions may all matter."
  }

  order = @observation(advice, :order, "Order matters", "Order doesn't matter")
  duplicates = if advice.facts.may_have_duplicates() {
    @observation(advice, :duplicates, "Duplicates matter", "Duplicates don't matter")
  } else {
    "It never holds duplicates."
  }

  positions = @observation(advice, :positions, "Positions matter", "Positions don't matter")
  "{order} {duplicates} {positions}"
}

fn Report.observation(self, advice: Advice, sight: Sight, seen: Str, unseen: Str) -> Text {
  match advice.list.uses.first_where(use => Int(use.operation.sees) >= Int(sight)) {
    some(use) => "{seen} ({@tree.place(use.node)})."
    none => "{unseen}."
  }
}

// Says why a list with slow scans is kept.
fn Report.obstacle(self, advice: Advice) -> Text {
  if advice.barred_by is some(node) {
    return "Its edits would change an excluded script ({@tree.place(node)})."
  }

  if advice.list.index_spoiler is some(node)
      and choose(Facts { ..advice.facts, is_index_spoiled: false }) != :list {
    return "An index could be rebuilt as often as it's used ({@tree.place(node)})."
  }

  uses = advice.list.uses
  unknown = uses.first_where(use => use.operation.is_unseen())
    else uses.first_where(use => use.operation == :foreign)
  if unknown is some(use) {
    return "It keeps its type, since it's {use.operation.label} ({@tree.place(use.node)})."
  }

  if advice.list.hash_obstacle is some(sign) {
    return "Its items look as if they can't be hashed ({@tree.place(sign)})."
  }

  if advice.facts.hidden_builtins.first() is some(name) {
    return "The edits may need Python's `{name}`, and that name can mean something else here."
  }

  "Nothing faster supports all that's done to it."
}

fn Report.add_mention(edit self, advice: Advice, mention: Mention, edit passages: [Passage]) {
  use = mention.use
  own = edits.sorted(mention.edits).map(each => passage_of(passages, each))
  var line = "   {@tree.place(use.node)}: {use.operation.label}"
  if use.is_slow and use.depth > 0 { line.add(", inside {use.depth.with_noun("loop", "loops")}") }
  if advice.container != :list {
    if use.is_slow and not mention.is_faster { line.add(", and still slow") }

    if own.is_empty() { line.add(" (no edit)") }
    if own.any(at => passages[at].is_shown) { line.add(" (edit shown above)") }
  }

  if use.obstacle is some(node) { line.add(" (see {@tree.place(node)})") }
  @line(line)
  for at in own {
    if not passages[at].is_shown { @add_passage(passages[at]) }
    passages[at].is_shown = true
  }
}

fn Report.add_passage(edit self, passage: Passage) {
  source = @tree.files[passage.file].source
  before = source[passage.start..passage.end]
  after = edits.apply(source, passage.edits, passage.start, passage.end)
  if before.ends_with("\n") and after.starts_with(before) {
    @add_code(" ", before)
    @add_code("+", after[before.size..])
  } else {
    @add_code("-", before)
    @add_code("+", after)
  }
}

fn Report.add_code(edit self, mark: Str, code: Str) {
  // The spaces at the end of a line matter if it ends inside a string.
  keeps_spaces = code.contains(`"""`) or code.contains("'''")
  for line in code.replace("\r\n", "\n").replace("\r", "\n").lines() {
    marked = "     {mark} {line}"
    @line(if keeps_spaces and line != "" { marked } else { marked.trim_end() })
  }
}

// Whole lines of a file, and all of one list's edits that touch them.
data Passage { file: Size, start: Size, end: Size, edits: List<Edit>, is_shown: Bool = false }

fn find_passages(tree: Tree, all_edits: [Edit]) -> List<Passage> {
  var passages = List<Passage>()
  for each in edits.sorted(all_edits) {
    file = tree.files[each.file]
    start = file.line_starts[file.line_at(each.start) - 1]
    end = file.line_starts.get(file.line_at(each.end)) else file.source.size
    if edit passages.last() is some(passage) and passage.file == each.file and start < passage.end {
      passage.end = end
      passage.edits.push(each)
    } else {
      passages.push(Passage { file: each.file, start, end, edits: [each] })
    }
  }

  passages
}

// Returns the position of the passage that an edit is in.
fn passage_of(passages: [Passage], wanted: Edit) -> Int {
  passages.partition_point(each => (each.file, each.start) <= (wanted.file, wanted.start)) - 1
}

// The edits are to decoded text, so a patch to such a file wouldn't fit its bytes.
pub data NotUtf8 { name: Text }

// Returns all of the edits as a unified diff, for `patch -p0`.
pub fn patch(tree: Tree, plan: Plan) -> List<u8> {
  var out = List<u8>()
  for at, file_edits in plan.edits().group_by(each => each.file) {
    file = tree.files[at]
    mark = file.utf8_prefix else fail NotUtf8 { name: file.name }
    edited = edited_source(tree, at, file_edits)
    out.extend("--- {file.name}\t\n+++ {file.name}\t\n")
    out.extend(diff.unified(mark + file.source, mark + edited, 3))
  }

  out
}
