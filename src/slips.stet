// Tells a label that has a slip in it from an ordinary comment, so that it isn't silently ignored.
part of labels

const marks = ascii_set(" \t:;,.=-*!>(")

// Whether a comment that isn't a label was probably meant to be one. `names` are the axes that the
// file's labels give.
fn is_miswritten(comment: Str, names: Set<Text>) -> Bool {
  plain = comment.replace("\u{a0}", " ").replace("\u{ff1a}", ":")
  text = plain[plain.bytes.skip(0, marks)..]
  end = text.bytes.find_in(marks) else text.size
  (word, rest) = (text[..end].lower_ascii(), text[end..])
  is_keyword = word == "axes" or word == "axis"
  is_close = is_keyword or is_one_slip_from("axes", word)

  (between, some(list)) = rest.cut_last(':') else {
    // As in `axes beach, hour`, `axes = beach, hour` and `axes energy beach, hour`.
    after = rest.trim_chars(ascii_set(" \t;,.=->"))
    if is_close and lists_axes(after, names, is_keyword and after.has(',')) { return true }
    return word == "axes" and after.cut(' ').1 is some(list) and lists_axes(list, names, false)
  }

  // As in `metres, axes: beach, hour`.
  last = between.split_in(marks).filter(each => not each.is_empty()).last() else ""
  if last.equals_no_case_ascii("axes") { return lists_axes(list, names, list.has(',')) }

  // As in `axis: hour` and `axes a, b: hour`, but not `axis 0: beach` or a whole sentence.
  joined = between.replace(", ", ",")
  variables = joined.words().list()
  is_close
    and variables.size <= 2
    and not variables.any(variable => variable[0].is_digit())
    and lists_axes(list, names, is_keyword)
}

// Whether this reads as a label's axes. One of them has to be in `names`, unless any name will do.
fn lists_axes(list: Str, names: Set<Text>, any_name: Bool) -> Bool {
  text = unicode.trim(list)
  shape = parse_axes(text, 0) catch _ { return false }
  text == "()" or names_in(shape).any(name => any_name or names.has(name))
}

// Whether a letter was added, dropped or changed, or two neighbours were swapped.
fn is_one_slip_from(right: [u8], word: [u8]) -> Bool {
  var same = 0
  while same < min(right.size, word.size) and right[same] == word[same] { same += 1 }
  (wanted, found) = (right[same..], word[same..])
  ([first, ..], [other, ..]) = (wanted, found) else return wanted.size + found.size == 1
  wanted[1..] == found[1..]
    or wanted[1..] == found
    or wanted == found[1..]
    or (wanted.get(1) == other and found.get(1) == first and wanted[2..] == found[2..])
}
