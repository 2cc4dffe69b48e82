// The lemmas that say that joined fields and lines split again, in records and corrections alike.
part of codec

// ## Fields

spec fn is_field(text: [u8]) -> Bool {
  text.size > 0
    and text.trim() == text
    and is_utf8(text)
    and not text.has('|')
    and not text.has('\n')
}

spec fn joined_fields(fields: [[u8]]) -> [u8] {
  if fields.size == 0 { return [] }
  if fields.size == 1 { return fields[0] }
  joined_fields(fields[..fields.size - 1]) + " | " + fields[fields.size - 1]
}

spec fn are_trimmed_to(parts: [[u8]], fields: [[u8]]) -> Bool {
  parts.size == fields.size and every index, field in fields { parts[index].trim() == field }
}

proof fn padding_is_trimmed(text: [u8], padding: [u8]) {
  require text.size > 0, text.trim() == text, padding == [] or padding == " "

  claim (" ".bytes + text + padding).trim() == text
}

// `padding` is the space that comes before a further field's |.
proof fn fields_come_apart(fields: [[u8]], padding: [u8]) {
  require fields.size > 0, every field in fields { is_field(field) }
  require padding == [] or padding == " "
  decreases fields.size

  spec text = joined_fields(fields)
  claim are_trimmed_to((text + padding).parts('|'), fields)
  claim is_utf8(text) and not text.has('\n') and text.size > 0 and text[0] == fields[0][0]

  last = fields[fields.size - 1]
  if fields.size > 1 {
    earlier = fields[..fields.size - 1]
    start = joined_fields(earlier) + " "
    field = " ".bytes + last + padding
    fields_come_apart(earlier, " ")
    padding_is_trimmed(last, padding)
    parts_join(start, '|', field)
  }
}

proof fn field_in_front(first: [u8], fields: [[u8]]) {
  require fields.size > 0
  decreases fields.size

  claim joined_fields([first] + fields) == first + " | " + joined_fields(fields)

  if fields.size > 1 { field_in_front(first, fields[..fields.size - 1]) }
}

// ## Lines

proof fn lines_come_apart(lines: [[u8]], rest: [u8]) {
  require every line in lines { not line.has('\n') }
  decreases lines.size

  claim (joined_lines(lines) + rest).parts('\n') == lines + rest.parts('\n')

  if lines.last() is some(last) {
    lines_come_apart(lines[..lines.size - 1], last + ['\n'] + rest)
  }
}
